import ./starters { Starter }

test "captions give each step's notes, rate and flag" {
  var made = Starter.circle.variant()
  made.remove(made.steps[1].id)
  said = of(made).map(it => "{it.number}|{it.subject()}|{it.headline()}|{it.notice_line() else ""}")
  expect said[0] == "1|at A4|Reminder|"
  expect said[1] == "2|A3 → D4|1.0 wide|A3 isn’t set yet"
  expect said[3] == "4|D4 → G3|0.7 narrow|"
  expect said[7] == "8|check F3 – A3|6.9 wide|A3 isn’t set yet"
}

test "a check that's spared its flag names its test note, and keeps its rate" {
  var made = Starter.circle.variant()
  made.remove(made.steps[1].id)
  made.toggle_test_note(notes.named("A3"))
  said = of(made).map(it => (it.headline(), it.notice, it.notice_line() else ""))
  expect said[1] == ("1.0 wide", some(:flag(37)), "A3 isn’t set yet")
  expect said[7] == ("6.9 wide", some(:remark(37)), "test note A3")
}
