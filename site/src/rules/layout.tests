import ./sequence { Action, Pair, Pin }
import ./starters { Starter }
import ./tuning { Tuning }
import ./warnings { crowded }

test "no starter has labels that overlap, on any keyboard" (keyboard: Keyboard, starter: Starter) {
  expect crowded(lay_out(starter.variant(), keyboard)[0]) == []
}

test "a label stays where it's dropped, and only those that it covers make way" {
  var made = Starter.circle.variant()
  before = lay_out(made, Keyboard {})[0].figures
  id = made.steps[2].id
  dragged = lay_out(made, Keyboard {})[0].nudged(id, -20 * mm, -9 * mm).figures[2]
  made.pin(id, dragged.pin())
  after = lay_out(made, Keyboard {})[0]
  expect after.figures[2].label == dragged.label
  expect crowded(after) == []
  for at, figure in before {
    if at == 2 { continue }
    expect (after.figures[at].label != figure.label) == figure.label.is_within(0, dragged.label)
  }
}

test "forty steps in any one octave can all be read" (start: u8, steps: [(u8, u8, u8); 40]) {
  var made = Variant("Test")
  lowest = 1 + Int(start) % 76
  for (first, apart, words) in steps {
    from = Int(first) % 13
    pair = Pair { from: lowest + from, to: lowest + (from + 1 + Int(apart) % 12) % 13 }
    made.append(:tune(pair), wording: "listen ".repeat(words % 8))
  }

  expect crowded(lay_out(made, Keyboard {})[0]) == []
}

test "labels that can't all fit are reported" {
  var made = Variant("Test")
  for _ in 0..250 { made.append(:tune(Pair { from: 49, to: 42 })) }

  expect crowded(lay_out(made, Keyboard {})[0]).has(250)
}

test "labels stay put when the temperament changes" (temperament: tuning.Temperament) {
  var made = Starter.circle.variant()
  before = lay_out(made, Keyboard {})[0].figures.map(figure => figure.label)
  made.retune(Tuning { temperament })
  expect lay_out(made, Keyboard {})[0].figures.map(figure => figure.label) == before
}

test "the first starter has room for a check on each of its thirds, with a sentence for each" {
  var made = Starter.circle.variant()
  for note in notes.named("F3")..=notes.named("C♯4") {
    third = Pair { from: note, to: note + 4 }
    made.append(:check(third), wording: "A little faster than the third below it")
  }

  expect crowded(lay_out(made, Keyboard {})[0]) == []
}

// Every step but the first starts a stage, if its Bool says so.
fn staged(steps: [(Action, Pin?, Bool)]) -> Variant {
  var made = Variant("Test")
  for at, (action, pin, starts_stage) in steps {
    made.pin(made.append(action, wording: "Listen well"), pin)
    if at > 0 and starts_stage { made.divide_at(at, id: at + 1) }
  }

  made
}

test "dividing keeps every caption, and every dragged label's place" (
  keyboard: Keyboard,
  steps: [(Action, Pin?, Bool); 8],
) {
  whole = lay_out(staged(steps.map(step => (step.0, step.1, false))), keyboard)[0].figures
  divided = lay_out(staged(steps), keyboard).flat_map(strip => strip.figures)
  expect divided.map(figure => figure.caption) == whole.map(figure => figure.caption)
  for at, figure in divided {
    if figure.caption.step.pin is not none { expect figure.label == whole[at].label }
  }
}

test "a stage's labels are placed as if the other stages weren't there" {
  fifth = Action.tune(Pair { from: 49, to: 42 })
  strips = lay_out(staged(List.filled_by(6, at => (fifth, none, at == 3))), Keyboard {})
  expect strips[0].figures.map(it => it.label) == strips[1].figures.map(it => it.label)
  expect strips.all(strip => crowded(strip) == [])
}
