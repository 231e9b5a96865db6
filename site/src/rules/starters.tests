test "each starter sets all twelve notes, with nothing flagged" {
  made = each(Starter.circle, Starter.thirds, Starter.werckmeister).variant()
  expect made.notices().all(notice => notice is none) and made.test_notes.is_empty()
  var letters = Set.of([notes.pitch_class(made.tuning.reference.fork.note)])
  for step in made.steps {
    if step.action is :tune(pair) { letters.add(notes.pitch_class(pair.to)) }
  }

  expect letters.size == 12
}

expect Starter.werckmeister.variant().tuning.frequency(named("A4")).to_fixed(1) == "440.0"
