import ./notes { named }

fn tune(from: Str, to: Str) -> Step {
  Step { id: 0, action: :tune(Pair { from: named(from), to: named(to) }) }
}

fn check(from: Str, to: Str) -> Step {
  Step { id: 0, action: :check(Pair { from: named(from), to: named(to) }) }
}

fn flagged(steps: [Step]) -> Text {
  flags(steps, named("A4")).map(flag => flag.map(note => notes.name(note)) else "-").join(" ")
}

expect flagged([]) == ""

test "a note counts as set only after the step that tunes it" {
  expect flagged([tune("A4", "A3"), tune("A3", "D4")]) == "- -"
  expect flagged([tune("A3", "D4"), tune("A4", "A3")]) == "A3 -"
}

test "the same letter in another octave isn't set" { expect flagged([tune("A5", "D5")]) == "A5" }

test "a check needs both of its notes, and sets neither" {
  expect flagged([check("A4", "F4"), check("F4", "A4"), tune("F4", "C4")]) == "F4 F4 F4"
}

test "a check that lacks both of its notes names the first" {
  expect flagged([check("F3", "D4"), check("D4", "F3")]) == "F3 D4"
}

test "a reminder needs no note, and sets none" {
  expect flagged([Step { id: 0, action: :remind(named("C4")) }, tune("C4", "G4")]) == "- C4"
}

test "two notes can't vouch for each other" {
  expect flagged([tune("C4", "G4"), tune("G4", "C4")]) == "C4 -"
}
