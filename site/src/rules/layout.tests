import ./keyboard { Width }
import ./sequence { Action, Pair, Pin }
import ./starters { Starter }
import ./tuning { Tuning }

test "no starter has labels that overlap, on any keyboard" (keyboard: Keyboard, starter: Starter) {
  expect lay_out(starter.variant(), keyboard)[0].crowded() == []
}

test "nothing is drawn off the strip" (keyboard: Keyboard, steps: [(Action, Pin?); 6]) {
  var made = Variant("Test")
  for (action, pin) in steps { made.pin(made.append(action, wording: "Listen well"), pin) }

  strip = lay_out(made, keyboard)[0]
  (left, right) =
    (keyboard.tail_left(strip.used_keys().first), keyboard.tail_right(strip.used_keys().last))
  expect right - left >= min_title_width
  for figure in strip.figures {
    expect left <= figure.label.left() and figure.label.right() <= right
    expect 14 * mm <= figure.label.top() and figure.label.bottom() < labels.baseline
    expect left < figure.from_x < right and left < figure.to_x < right
  }
}

test "a label stays where it's dropped, and only those that it covers make way" {
  var made = Starter.circle.variant()
  before = lay_out(made, Keyboard {})[0].figures
  id = made.steps[2].id
  dragged = lay_out(made, Keyboard {})[0].nudged(id, -20 * mm, -9 * mm).figures[2]
  made.pin(id, dragged.pin())
  after = lay_out(made, Keyboard {})[0]
  expect after.figures[2].label == dragged.label
  expect after.crowded() == []
  for at, figure in before {
    if at == 2 { continue }
    expect (after.figures[at].label != figure.label) == figure.label.is_within(0, dragged.label)
  }
}

test "forty steps in any one octave can all be read" (start: u8, steps: [(u8, u8, u8); 40]) {
  var made = Variant("Test")
  lowest = 1 + Int(start) % 76
  for (first, apart, words) in steps {
    from = Int(first) % 13
    pair = Pair { from: lowest + from, to: lowest + (from + 1 + Int(apart) % 12) % 13 }
    made.append(:tune(pair), wording: "listen ".repeat(words % 8))
  }

  expect lay_out(made, Keyboard {})[0].crowded() == []
}

test "labels that can't all fit are reported" {
  var made = Variant("Test")
  for _ in 0..250 { made.append(:tune(Pair { from: 49, to: 42 })) }

  expect lay_out(made, Keyboard {})[0].crowded().has(250)
}

test "labels stay put when the temperament changes" (temperament: tuning.Temperament) {
  var made = Starter.circle.variant()
  before = lay_out(made, Keyboard {})[0].figures.map(figure => figure.label)
  made.retune(Tuning { temperament })
  expect lay_out(made, Keyboard {})[0].figures.map(figure => figure.label) == before
}

expect lay_out(Variant("Test"), Keyboard { compass: :to_a7 })[0].every_key()
  == Span { first: 1, last: 85 }

test "on 85 keys, no label makes the strip run past the end of the piano" (
  width: Width,
  pin: Pin?,
) {
  var made = Variant("Test")
  made.pin(made.append(:remind(85), wording: "Go gently"), pin)
  strip = lay_out(made, Keyboard { width, compass: :to_a7 })[0]
  expect strip.used_keys().last == 85 and strip.every_key().last == 85
  expect strip.figures[0].label.right() < strip.keyboard.tail_right(85)
}

test "on 85 keys, the strip passes A7 only for a step that names a higher key" {
  var made = Variant("Test")
  made.append(:remind(85))
  expect lay_out(made, Keyboard { width: 900 * mm, compass: :to_a7 })[0].used_keys().last == 85
  made.append(:tune(Pair { from: 75, to: 87 }))
  expect lay_out(made, Keyboard { compass: :to_a7 })[0].used_keys().last == 87
}

test "the first starter has room for a check on each of its thirds, with a sentence for each" {
  var made = Starter.circle.variant()
  for note in notes.named("F3")..=notes.named("C♯4") {
    third = Pair { from: note, to: note + 4 }
    made.append(:check(third), wording: "A little faster than the third below it")
  }

  expect lay_out(made, Keyboard {})[0].crowded() == []
}

// Every step but the first starts a stage, if its Bool says so.
fn staged(steps: [(Action, Pin?, Bool)]) -> Variant {
  var made = Variant("Test")
  for at, (action, pin, starts_stage) in steps {
    made.pin(made.append(action, wording: "Listen well"), pin)
    if at > 0 and starts_stage { made.divide_at(at, id: at + 1) }
  }

  made
}

test "dividing keeps every caption, and every dragged label's place" (
  keyboard: Keyboard,
  steps: [(Action, Pin?, Bool); 8],
) {
  whole = lay_out(staged(steps.map(step => (step.0, step.1, false))), keyboard)[0].figures
  divided = lay_out(staged(steps), keyboard).flat_map(strip => strip.figures)
  expect divided.map(figure => figure.caption) == whole.map(figure => figure.caption)
  for at, figure in divided {
    if figure.caption.step.pin is not none { expect figure.label == whole[at].label }
  }
}

test "a stage's labels are placed as if the other stages weren't there" {
  fifth = Action.tune(Pair { from: 49, to: 42 })
  strips = lay_out(staged(List.filled_by(6, at => (fifth, none, at == 3))), Keyboard {})
  expect strips[0].figures.map(it => it.label) == strips[1].figures.map(it => it.label)
  expect strips.all(strip => strip.crowded() == [])
}

test "a later stage's strip has room for its title on any key, and little more" (
  keyboard: Keyboard,
) {
  for note in 1..=keyboard.compass.top {
    strip = lay_out(staged([(:remind(49), none, false), (:remind(note), none, true)]), keyboard)[1]
    keys = strip.used_keys()
    expect keys.first <= note <= keys.last <= keyboard.compass.top
    expect keyboard.tail_right(keys.last) - keyboard.tail_left(keys.first) >= 130 * mm
    expect keyboard.tail_left(keys.last) - keyboard.tail_right(keys.first) <= 138 * mm
  }
}
