// Chooses the keys that a strip stands behind, and finds what's drawn above some of them.
import ./key_marks
import ./keyboard { Keyboard, keys_are_in_order, mm }
import ./labels { Figure }
import ./layout { Strip, edge_padding, lay_out, steps_are_on_one_strip }
import ./notes { Span }
import ./sequence
import ./titles
import ./variant { Variant }

spec fn leftmost(figure: Figure) -> Int {
  min(min(figure.from_x, figure.to_x), figure.label.x - figure.label.width / 2)
}

spec fn rightmost(figure: Figure) -> Int {
  max(max(figure.from_x, figure.to_x), figure.label.x - figure.label.width / 2 + figure.label.width)
}

// The fewest keys that every arc, every label and the title fit above. The first stage's strip also
// takes in the fork's note, and so does one that has nothing else to stand at.
pub fn used_keys(strip: Strip) -> Span {
  claim if strip.stage == 0 { result.first <= strip.fork <= result.last }
  claim strip.keyboard.tail_right(result.last) - strip.keyboard.tail_left(result.first)
    >= titles.width(strip)

  // The strip stops short of an arc or a label only where the keyboard does.
  claim every figure in strip.figures {
    (result.first == 1 or strip.keyboard.tail_left(result.first) < leftmost(figure))
      and (result.last == 88 or rightmost(figure) < strip.keyboard.tail_right(result.last))
  }

  anchor = if strip.stage == 0 or strip.figures.is_empty() {
    strip.keyboard.mark(strip.fork)
  } else {
    strip.figures[0].from_x
  }

  var left = anchor, right = anchor
  for at, figure in strip.figures {
    invariant left <= anchor <= right
    invariant every done in strip.figures[..at] {
      left <= leftmost(done) and rightmost(done) <= right
    }

    left = min(left, figure.left())
    right = max(right, figure.right())
  }

  title_width = titles.width(strip)
  spare = edge_padding + max(0, title_width - (right - left)) / 2

  // A strip that ran past the piano's top key couldn't stand in its place.
  top = max(strip.keyboard.compass.top, strip.keyboard.note_at(right))

  // Near an end of the keyboard, the title finds its room on the other side.
  first = strip.keyboard.note_at(min(left - spare, strip.keyboard.tail_right(top) - title_width))
  last = strip.keyboard.note_at(max(right + spare, title_width))

  // The keys are in order, so a strip that passes the fork's mark takes in its key.
  proof keys_are_in_order(strip.keyboard, strip.fork, first)
  proof keys_are_in_order(strip.keyboard, last, strip.fork)
  Span { first, last: min(top, last) }
}

// Every key that was measured, and any above those that a step needs.
pub fn every_key(strip: Strip) -> Span {
  claim result.first == 1 and result.last >= used_keys(strip).last
  claim result.last >= if strip.keyboard.compass == :to_c8 { 88 } else { 85 }

  Span { first: notes.lowest, last: max(strip.keyboard.compass.top, used_keys(strip).last) }
}

// The figures that have any part above these keys, allowing for the thickness of their lines.
pub fn figures_above(strip: Strip, keys: Span) -> List<Figure> {
  // No sheet leaves out an arc or a label that reaches over its keys.
  claim every figure in strip.figures {
    if leftmost(figure) <= strip.keyboard.tail_right(keys.last)
        and rightmost(figure) >= strip.keyboard.tail_left(keys.first) {
      any drawn in result { identical(drawn, figure) }
    }
  }

  (left, right) =
    (strip.keyboard.tail_left(keys.first) - mm, strip.keyboard.tail_right(keys.last) + mm)
  strip.figures.filter(figure => figure.left() < right and left < figure.right())
}

// Every note that a step names is among its stage's keys, with its end of the arc on it.
pub proof fn steps_stand_on_the_strip(variant: Variant, keyboard: Keyboard, at: Size) {
  require at < variant.steps.size
  require lay_out(variant, keyboard) returns _

  spec stage = variant.stage_of(at)
  spec strip = lay_out(variant, keyboard)[stage]
  spec figure = strip.figures[at - variant.stages[stage].start]
  spec keys = used_keys(strip)
  spec ends = match variant.steps[at].action {
    :tune(pair) | :check(pair) => (pair.from, pair.to)
    :remind(note) => (note, note)
  }

  spec (from, to) = (ends.0, ends.1)

  require used_keys(strip) returns _

  claim figure.from_x == keyboard.mark(from) and figure.to_x == keyboard.mark(to)
  claim keys.first <= from <= keys.last and keys.first <= to <= keys.last

  steps_are_on_one_strip(variant, keyboard, at)

  // The strip reaches past each mark, and the keys are in order, so it takes in that mark's key.
  prove strip.keyboard == keyboard
  prove keys.first == 1 or keyboard.tail_left(keys.first) < leftmost(figure)
  keys_are_in_order(keyboard, from, keys.first)
  keys_are_in_order(keyboard, to, keys.first)
  keys_are_in_order(keyboard, keys.last, from)
  keys_are_in_order(keyboard, keys.last, to)
}

// A flagged step leaves a flag on the key that it names, on its own stage's strip.
pub proof fn flags_reach_their_keys(
  variant: Variant,
  keyboard: Keyboard,
  at: Size,
  note: notes.Note,
) {
  require sequence.is_right_flag(
    variant.steps, variant.tuning.reference.fork.note, variant.test_notes, at, note,
  )
  require lay_out(variant, keyboard) returns _

  spec stage = variant.stage_of(at)
  spec strip = lay_out(variant, keyboard)[stage]

  require used_keys(strip) returns _

  claim key_marks.flag(strip.figures, note) is some(flag) and flag.number <= at + 1
  claim used_keys(strip).first <= note <= used_keys(strip).last

  // The step's own label has the flag, and the note is one of its arc's ends.
  steps_are_on_one_strip(variant, keyboard, at)
  prove strip.figures[at - variant.stages[stage].start].caption.flag() == note
  steps_stand_on_the_strip(variant, keyboard, at)
}
