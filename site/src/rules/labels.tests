import ./layout
import ./variant { Variant }

test "a sketch is drawn as a lesson's only step would be" (
  action: Action,
  tuning: Tuning,
  keyboard: Keyboard,
) {
  var made = Variant("Test")
  made.retune(tuning)
  made.append(action)
  expect sketch(action, tuning, keyboard) == layout.lay_out(made, keyboard)[0].figures[0]
}
