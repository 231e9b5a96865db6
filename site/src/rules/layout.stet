// Lays each stage of a variant out as a strip. Lengths are in micrometers. x runs along the
// keyboard from the left edge of A0, and y runs down from the top of the strip.
import ./captions
import ./key_marks { KeyNumber }
import ./keyboard { Keyboard, keys_are_in_order, mm }
import ./labels { Figure, draws }
import ./lettering
import ./notes { Span }
import ./placing
import ./sequence
import ./variant { Variant }

pub const face_height = 128 * mm
pub const foot_height = 26 * mm

const min_title_width = 130 * mm
pub const edge_padding = 4 * mm

// This much fits on a strip's first piece, on any paper.
const max_title_width = 226 * mm

pub data Strip {
  keyboard: Keyboard,
  title: Text,
  stage: Size,
  stage_title: Text,
  tuning: Text,
  fork: notes.Note,
  figures: List<Figure>,
  // These go from A0 up.
  key_numbers: List<KeyNumber?>,
}

// The same strip with one step's label moved.
pub fn Strip.nudged(self, id: Int, across: Int, down: Int) -> Strip {
  var moved = self
  if edit moved.figures.first_where(it => it.caption.step.id == id) is some(figure) {
    figure.nudge(across, down, @keyboard)
  }

  moved
}

pub fn Strip.figure(self, id: Int?) -> Figure? {
  @figures.first_where(it => it.caption.step.id == id)
}

// One strip for each stage, in order.
pub fn lay_out(variant: Variant, keyboard: Keyboard) -> List<Strip> {
  claim result.size == variant.stages.size

  // Each strip names the stage, the keyboard and the tuning that it was worked out from.
  claim every stage, strip in result {
    strip.stage == stage
      and strip.stage_title == variant.stage_title(stage)
      and strip.keyboard == keyboard
      and strip.tuning == variant.tuning.summary()
      and strip.fork == variant.tuning.reference.fork.note
  }

  // It has just its own stage's steps, each with its caption from the whole sequence.
  claim every stage, strip in result {
    strip.figures.size == variant.steps_in(stage).size and every at, figure in strip.figures {
      draws(figure, captions.of(variant)[variant.stages[stage].start + at], keyboard)
    }
  }

  // Each key has the number of the step that sets it, in this stage or else in an earlier one.
  claim every stage, strip in result {
    every note: notes.Note {
      key_marks.is_right_number(
        variant.steps,
        variant.stages[stage].start,
        variant.end_of(stage),
        note,
        strip.key_number(note),
      )
    }
  }

  said = captions.of(variant)
  List.filled_by(variant.stages.size, stage => {
    (start, end) = (variant.stages[stage].start, variant.end_of(stage))
    Strip {
      keyboard,
      title: variant.title(),
      stage,
      stage_title: variant.stage_title(stage),
      tuning: variant.tuning.summary(),
      fork: variant.tuning.reference.fork.note,
      figures: labels.place_figures(said[start..end], keyboard),
      key_numbers: key_marks.numbers(variant.steps, start, end),
    }
  })
}

// The numbers of the steps whose labels lie on one another.
pub fn Strip.crowded(self) -> List<Int> {
  // No rate or flag is hidden under another label without a warning.
  claim every at, figure in @figures {
    every other_at, other in @figures {
      if other_at != at and placing.overlap(figure.label, other.label) {
        result.has(figure.caption.number)
      }
    }
  }

  frames = @figures.map(figure => figure.label)
  var numbers = List<Int>()
  for at, figure in @figures {
    if placing.is_covered(frames, at) { numbers.push(figure.caption.number) }
  }

  numbers
}

// The numbers of the steps that lean on a note that isn't set.
pub fn Strip.flagged(self) -> List<Int> {
  claim result.size == @figures.count(figure => figure.caption.flag() is not none)
  claim every figure in @figures {
    if figure.caption.flag() is not none { result.has(figure.caption.number) }
  }

  @figures.filter(figure => figure.caption.flag() is not none).map(figure => figure.caption.number)
}

// The numbers of the steps that name a key above the piano's top one.
pub fn Strip.past_the_end(self) -> List<Int> {
  claim every figure in @figures {
    if figure.from_x > @keyboard.width or figure.to_x > @keyboard.width {
      result.has(figure.caption.number)
    }
  }

  @figures
    .filter(figure => max(figure.from_x, figure.to_x) > @keyboard.width)
    .map(figure => figure.caption.number)
}

spec fn leftmost(figure: Figure) -> Int {
  min(min(figure.from_x, figure.to_x), figure.label.x - figure.label.width / 2)
}

spec fn rightmost(figure: Figure) -> Int {
  max(max(figure.from_x, figure.to_x), figure.label.x - figure.label.width / 2 + figure.label.width)
}

// The figures that have any part above these keys, allowing for the thickness of their lines.
pub fn Strip.figures_above(self, keys: Span) -> List<Figure> {
  // No sheet leaves out an arc or a label that reaches over its keys.
  claim every figure in @figures {
    if leftmost(figure) <= @keyboard.tail_right(keys.last)
        and rightmost(figure) >= @keyboard.tail_left(keys.first) {
      any drawn in result { identical(drawn, figure) }
    }
  }

  (left, right) = (@keyboard.tail_left(keys.first) - mm, @keyboard.tail_right(keys.last) + mm)
  @figures.filter(figure => figure.left() < right and left < figure.right())
}

pub fn Strip.key_number(self, note: notes.Note) -> KeyNumber? { @key_numbers[note - 1] }

// Such as "Lesson · Stage 2 of 3 · Sharps".
pub fn Strip.whole_title(self) -> Text {
  if @stage_title.is_empty() { @title } else { "{@title} · {@stage_title}" }
}

// A variant's name is shrunk to fit the shortest strip, but with a stage's it would be too small.
pub fn Strip.title_width(self) -> Int {
  if @stage_title.is_empty() { return min_title_width }
  (lettering.width(@whole_title(), 4 * mm) + 2 * edge_padding).clamp(
    min_title_width, max_title_width,
  )
}

// The fewest keys that every arc, every label and the title fit above. The first stage's strip also
// takes in the fork's note, and so does one that has nothing else to stand at.
pub fn Strip.used_keys(self) -> Span {
  claim if @stage == 0 { result.first <= @fork <= result.last }
  claim @keyboard.tail_right(result.last) - @keyboard.tail_left(result.first) >= @title_width()

  // The strip stops short of an arc or a label only where the keyboard does.
  claim every figure in @figures {
    (result.first == 1 or @keyboard.tail_left(result.first) < leftmost(figure))
      and (result.last == 88 or rightmost(figure) < @keyboard.tail_right(result.last))
  }

  anchor = if @stage == 0 or @figures.is_empty() {
    @keyboard.mark(@fork)
  } else {
    @figures[0].from_x
  }

  var left = anchor, right = anchor
  for at, figure in @figures {
    invariant left <= anchor <= right
    invariant every done in @figures[..at] { left <= leftmost(done) and rightmost(done) <= right }

    left = min(left, figure.left())
    right = max(right, figure.right())
  }

  title_width = @title_width()
  spare = edge_padding + max(0, title_width - (right - left)) / 2

  // A strip that ran past the piano's top key couldn't stand in its place.
  top = max(@keyboard.compass.top, @keyboard.note_at(right))

  // Near an end of the keyboard, the title finds its room on the other side.
  first = @keyboard.note_at(min(left - spare, @keyboard.tail_right(top) - title_width))
  last = @keyboard.note_at(max(right + spare, title_width))

  // The keys are in order, so a strip that passes the fork's mark takes in its key.
  proof keys_are_in_order(@keyboard, @fork, first)
  proof keys_are_in_order(@keyboard, last, @fork)
  Span { first, last: min(top, last) }
}

// Every key that was measured, and any above those that a step needs.
pub fn Strip.every_key(self) -> Span {
  claim result.first == 1 and result.last >= @used_keys().last
  claim result.last >= if @keyboard.compass == :to_c8 { 88 } else { 85 }

  Span { first: notes.lowest, last: max(@keyboard.compass.top, @used_keys().last) }
}

// Each step is on its own stage's strip, once, and on no other.
pub proof fn steps_are_on_one_strip(variant: Variant, keyboard: Keyboard, at: Size) {
  require at < variant.steps.size
  require lay_out(variant, keyboard) returns _

  spec strips = lay_out(variant, keyboard)
  spec own = variant.stage_of(at)
  spec place = at - variant.stages[own].start

  claim own < strips.size and 0 <= place < strips[own].figures.size
  claim draws(strips[own].figures[place], captions.of(variant)[at], keyboard)
  claim strips[own].figures[place].caption.step == variant.steps[at]
  claim strips[own].figures[place].caption.number == at + 1
  claim every stage, strip in strips {
    every other, figure in strip.figures {
      if figure.caption.step.id == variant.steps[at].id { stage == own and other == place }
    }
  }

  prove variant.stages[own].start <= at < variant.end_of(own)
}

// Every note that a step names is among its stage's keys, with its end of the arc on it.
pub proof fn steps_stand_on_the_strip(variant: Variant, keyboard: Keyboard, at: Size) {
  require at < variant.steps.size
  require lay_out(variant, keyboard) returns _

  spec stage = variant.stage_of(at)
  spec strip = lay_out(variant, keyboard)[stage]
  spec figure = strip.figures[at - variant.stages[stage].start]
  spec keys = strip.used_keys()
  spec ends = match variant.steps[at].action {
    :tune(pair) | :check(pair) => (pair.from, pair.to)
    :remind(note) => (note, note)
  }

  spec (from, to) = (ends.0, ends.1)

  require strip.used_keys() returns _

  claim figure.from_x == keyboard.mark(from) and figure.to_x == keyboard.mark(to)
  claim keys.first <= from <= keys.last and keys.first <= to <= keys.last

  steps_are_on_one_strip(variant, keyboard, at)

  // The strip reaches past each mark, and the keys are in order, so it takes in that mark's key.
  prove strip.keyboard == keyboard
  prove keys.first == 1 or keyboard.tail_left(keys.first) < leftmost(figure)
  keys_are_in_order(keyboard, from, keys.first)
  keys_are_in_order(keyboard, to, keys.first)
  keys_are_in_order(keyboard, keys.last, from)
  keys_are_in_order(keyboard, keys.last, to)
}

// A step that needs an unset note leaves a flag on that note's key, on its own stage's strip.
pub proof fn flags_reach_their_keys(
  variant: Variant,
  keyboard: Keyboard,
  at: Size,
  note: notes.Note,
) {
  require sequence.is_right_flag(
    variant.steps, variant.tuning.reference.fork.note, variant.test_notes, at, note,
  )
  require lay_out(variant, keyboard) returns _

  spec stage = variant.stage_of(at)
  spec strip = lay_out(variant, keyboard)[stage]

  require strip.used_keys() returns _

  claim key_marks.flag(strip.figures, note) is some(flag) and flag.number <= at + 1
  claim strip.used_keys().first <= note <= strip.used_keys().last

  // The step's own label has the flag, and the note is one of its arc's ends.
  steps_are_on_one_strip(variant, keyboard, at)
  prove strip.figures[at - variant.stages[stage].start].caption.flag() == note
  steps_stand_on_the_strip(variant, keyboard, at)
}

pub proof fn missing_keys_are_reported(variant: Variant, keyboard: Keyboard, at: Size) {
  require at < variant.steps.size and keyboard.compass == :to_a7
  require lay_out(variant, keyboard) returns _

  spec ends = variant.steps[at].action.ends()
  spec strip = lay_out(variant, keyboard)[variant.stage_of(at)]

  claim if ends.0 > 85 or ends.1 > 85 { strip.past_the_end().has(at + 1) }

  steps_are_on_one_strip(variant, keyboard, at)
  figure = strip.figures[at - variant.stages[variant.stage_of(at)].start]
  prove strip.keyboard == keyboard and figure.caption.number == at + 1
  prove if ends.0 > 85 { figure.from_x > keyboard.width }
  prove if ends.1 > 85 { figure.to_x > keyboard.width }
}
