import ./keyboard { Width }
import ./sequence { Action, Pair, Pin }

test "nothing is drawn off the strip" (keyboard: Keyboard, steps: [(Action, Pin?); 6]) {
  var made = Variant("Test")
  for (action, pin) in steps { made.pin(made.append(action, wording: "Listen well"), pin) }

  strip = lay_out(made, keyboard)[0]
  (left, right) =
    (keyboard.tail_left(used_keys(strip).first), keyboard.tail_right(used_keys(strip).last))
  expect right - left >= 130 * mm
  for figure in strip.figures {
    expect left <= figure.label.left() and figure.label.right() <= right
    expect 14 * mm <= figure.label.top() and figure.label.bottom() < labels.baseline
    expect left < figure.from_x < right and left < figure.to_x < right
  }
}

expect every_key(lay_out(Variant("Test"), Keyboard { compass: :to_a7 })[0])
  == Span { first: 1, last: 85 }

test "on 85 keys, no label makes the strip run past the end of the piano" (
  width: Width,
  pin: Pin?,
) {
  var made = Variant("Test")
  made.pin(made.append(:remind(85), wording: "Go gently"), pin)
  strip = lay_out(made, Keyboard { width, compass: :to_a7 })[0]
  expect used_keys(strip).last == 85 and every_key(strip).last == 85
  expect strip.figures[0].label.right() < strip.keyboard.tail_right(85)
}

test "on 85 keys, the strip passes A7 only for a step that names a higher key" {
  var made = Variant("Test")
  made.append(:remind(85))
  expect used_keys(lay_out(made, Keyboard { width: 900 * mm, compass: :to_a7 })[0]).last == 85
  made.append(:tune(Pair { from: 75, to: 87 }))
  expect used_keys(lay_out(made, Keyboard { compass: :to_a7 })[0]).last == 87
}

test "a later stage's strip has room for its title on any key, and little more" (
  keyboard: Keyboard,
) {
  for note in 1..=keyboard.compass.top {
    var made = Variant("Test")
    for key in [49, note] { made.append(:remind(key), wording: "Listen well") }
    made.divide_at(1, id: 2)
    strip = lay_out(made, keyboard)[1]
    keys = used_keys(strip)
    expect keys.first <= note <= keys.last <= keyboard.compass.top
    expect keyboard.tail_right(keys.last) - keyboard.tail_left(keys.first) >= 130 * mm
    expect keyboard.tail_left(keys.last) - keyboard.tail_right(keys.first) <= 138 * mm
  }
}
