expect read_width(" 1222,5 ", :millimeters) == 1_222_500
expect read_width("48 1/4", :inches) == 1_225_550
expect show_width(1_225_550, :inches) == "48.25"
expect show_width(1_225_000, :millimeters) == "1225"
expect read_offset("−13.686") == -13.69
expect read_offset("") == 0
expect read_offset("50.01") fails Refusal { .. }
expect read_pitch("523.3", :c5).hertz == 523.3

expect read_pitch("523.3", :a4) fails Refusal {
  reason: "“523.3” wasn’t used. Enter a pitch from 380 to 480 Hz.",
}

test "a width that can't be right is refused" {
  typed = each("", "wide", "1225", "-48", "1e300", "48 1/0", "48 1", "48 5/4")
  expect read_width(typed, :inches) fails Refusal { .. }
}

test "the limits that a refusal names are accepted" (unit: Unit) {
  for limit in unit.limits.split_text(" to ") {
    expect show_width(read_width(limit, unit), unit) == limit
  }
}
