// Lays a variant out as a strip. Lengths are in micrometers. x runs along the keyboard from the
// left edge of A0, and y runs down from the top of the strip.
import ./captions { Caption }
import ./keyboard { Keyboard, keys_are_in_order, mm }
import ./lettering
import ./notes { Span }
import ./placing { Frame, Wish }
import ./sequence { Action, Pin }
import ./tuning { Tuning }
import ./variant { Variant }

pub const face_height = 128 * mm
pub const foot_height = 26 * mm

// Arcs stand on this line, and the keys' names are below it. Black keys stand in front of the
// face's last 13 mm, so only the keys' outlines and ticks go there.
pub const baseline = 97 * mm

const title_height = 14 * mm
pub const title_width = 130 * mm
pub const edge_padding = 4 * mm

// A label has its number at the left, beside its rate and its notes. Any wording goes below.
pub const badge_width = 7600
pub const label_padding = 1500
pub const heading_height = 8800
pub const line_height = 3400
pub const headline_size = 3500
pub const headline_width = 20 * mm
pub const small_size = 2800
const max_wording_width = 36 * mm

// One step as it's drawn. `from_x` and `to_x` are its notes' marks.
pub data Figure { caption: Caption, lines: List<Text>, from_x: Int, to_x: Int, label: Frame }

pub data Strip {
  keyboard: Keyboard,
  title: Text,
  tuning: Text,
  fork: notes.Note,
  figures: List<Figure>,
}

fn label_area(keyboard: Keyboard) -> Frame {
  height = baseline - 7 * mm - title_height
  length = keyboard.tail_right(keyboard.compass.top)
  Frame { x: length / 2, y: title_height + height / 2, width: length - 2 * mm, height }
}

// Every rate gets the same room, so labels stay put when the tuning changes.
fn label_size(caption: Caption, lines: [Text]) -> (Int, Int) {
  var width = badge_width + max(headline_width, lettering.width(caption.subject(), small_size))
  var height = heading_height + lines.size * line_height
  for line in lines {
    width = max(width, label_padding + lettering.width(line, small_size))
  }

  if caption.warning() is some(warning) {
    width = max(width, badge_width + lettering.width(warning, small_size))
    height += line_height + mm
  }

  (width + label_padding, height)
}

// A wider interval would like a taller arc, so that arcs nest.
fn ideal_figure(caption: Caption, keyboard: Keyboard) -> Figure {
  (from, to) = caption.step.action.ends()
  (from_x, to_x) = (keyboard.mark(from), keyboard.mark(to))
  lines = lettering.wrap(caption.step.wording, small_size, max_wording_width)
  (width, height) = label_size(caption, lines)
  rise = 12 * mm + (from_x - to_x).abs() * 3 / 8
  label = Frame { x: 0, y: 0, width, height }.moved_to(
    (from_x + to_x) / 2,
    baseline - rise,
    label_area(keyboard),
  )
  Figure { caption, lines, from_x, to_x, label }
}

// How a step would look by itself, to show before it's added.
pub fn sketch(action: Action, tuning: Tuning, keyboard: Keyboard) -> Figure {
  var alone = Variant("")
  alone.retune(tuning)
  alone.insert(0, action)
  lay_out(alone, keyboard).figures[0]
}

pub fn Figure.left(self) -> Int { min(@label.left(), min(@from_x, @to_x)) }

pub fn Figure.right(self) -> Int { max(@label.right(), max(@from_x, @to_x)) }

fn Figure.middle(self) -> Int { (@from_x + @to_x) / 2 }

// The same strip with one step's label moved, as far as the strip's edges allow.
pub fn Strip.nudged(self, id: Int, across: Int, down: Int) -> Strip {
  var moved = self
  if edit moved.figures.first_where(it => it.caption.step.id == id) is some(figure) {
    (x, y) = (figure.label.x + across, figure.label.y + down)
    figure.label = figure.label.moved_to(x, y, label_area(@keyboard))
  }

  moved
}

pub fn Strip.figure(self, id: Int?) -> Figure? {
  @figures.first_where(it => it.caption.step.id == id)
}

// The pin that would hold the label where it is now.
pub fn Figure.pin(self) -> Pin {
  Pin { across: i32(@label.x - @middle()), up: i32(baseline - @label.y) }
}

fn Figure.wish(self, area: Frame) -> Wish {
  pinned = @caption.step.pin.map(
    pin => @label.moved_to(@middle() + pin.across, baseline - Int(pin.up), area)
  )
  Wish { ideal: @label, pinned }
}

pub fn lay_out(variant: Variant, keyboard: Keyboard) -> Strip {
  claim result.figures.size == variant.steps.size

  // The strip names the keyboard and the tuning that it was worked out from.
  claim result.keyboard == keyboard and result.tuning == variant.tuning.summary()
  claim result.fork == variant.tuning.reference.fork.note

  // Wherever its label goes, an arc stands on its own notes' marks, and keeps its caption.
  claim every at in 0..variant.steps.size {
    result.figures[at].from_x == keyboard.mark(variant.steps[at].action.ends().0)
      and result.figures[at].to_x == keyboard.mark(variant.steps[at].action.ends().1)
      and identical(result.figures[at].caption, captions.of(variant)[at])
  }

  // No label comes down over the keys, where it could hide a flag.
  claim every figure in result.figures { figure.label.bottom() < baseline }

  area = label_area(keyboard)
  ideals = captions.of(variant).map(caption => ideal_figure(caption, keyboard))
  frames = placing.place(ideals.map(figure => figure.wish(area)), area)
  Strip {
    keyboard,
    title: variant.title(),
    tuning: variant.tuning.summary(),
    fork: variant.tuning.reference.fork.note,
    figures: List.filled_by(ideals.size, at => Figure { ..ideals[at], label: frames[at] }),
  }
}

// The numbers of the steps whose labels lie on one another.
pub fn Strip.crowded(self) -> List<Int> {
  // No rate or flag is hidden under another label without a warning.
  claim every at, figure in @figures {
    every other_at, other in @figures {
      if other_at != at
          and figure.caption.number == at + 1
          and placing.overlap(figure.label, other.label) {
        result.has(at + 1)
      }
    }
  }

  frames = @figures.map(figure => figure.label)
  @figures
    .map(figure => figure.caption.number)
    .filter(number => placing.is_covered(frames, number - 1))
}

// The numbers of the steps that lean on a note that isn't set.
pub fn Strip.flagged(self) -> List<Int> {
  claim result.size == @figures.count(figure => figure.caption.unset is not none)
  claim every figure in @figures {
    if figure.caption.unset is not none { result.has(figure.caption.number) }
  }

  @figures.filter(figure => figure.caption.unset is not none).map(figure => figure.caption.number)
}

// The numbers of the steps that name a key above the piano's top one.
pub fn Strip.past_the_end(self) -> List<Int> {
  claim every figure in @figures {
    if figure.from_x > @keyboard.width or figure.to_x > @keyboard.width {
      result.has(figure.caption.number)
    }
  }

  @figures
    .filter(figure => max(figure.from_x, figure.to_x) > @keyboard.width)
    .map(figure => figure.caption.number)
}

spec fn leftmost(figure: Figure) -> Int {
  min(min(figure.from_x, figure.to_x), figure.label.x - figure.label.width / 2)
}

spec fn rightmost(figure: Figure) -> Int {
  max(max(figure.from_x, figure.to_x), figure.label.x - figure.label.width / 2 + figure.label.width)
}

// The figures that have any part above these keys, allowing for the thickness of their lines.
pub fn Strip.figures_above(self, keys: Span) -> List<Figure> {
  // No sheet leaves out an arc or a label that reaches over its keys.
  claim every figure in @figures {
    if leftmost(figure) <= @keyboard.tail_right(keys.last)
        and rightmost(figure) >= @keyboard.tail_left(keys.first) {
      any drawn in result { identical(drawn, figure) }
    }
  }

  (left, right) = (@keyboard.tail_left(keys.first) - mm, @keyboard.tail_right(keys.last) + mm)
  @figures.filter(figure => figure.left() < right and left < figure.right())
}

// The first step that tunes a note.
pub fn Strip.first_to_set(self, note: notes.Note) -> Caption? {
  @figures.first_where(figure => figure.caption.step.sets(note))?.caption
}

// A key's flag gives the lowest number among the steps whose flags name its note.
pub data KeyFlag { number: Int, has_more: Bool }

// Such as "4", or "2+" if later steps' flags name the note too.
pub fn KeyFlag.label(self) -> Text {
  if @has_more { "{@number}+" } else { "{@number}" }
}

pub fn Strip.key_flag(self, note: notes.Note) -> KeyFlag? {
  spec naming = @figures.count(figure => figure.caption.unset == note)
  claim (result is none) == (naming == 0)
  claim if result is some(flag) {
    flag.has_more == (naming > 1)
      and any first in @figures {
        first.caption.unset == note and first.caption.number == flag.number
      }
      and every other in @figures {
        other.caption.unset != note or other.caption.number >= flag.number
      }
  }

  numbers = @figures.filter(it => it.caption.unset == note).map(it => it.caption.number)
  KeyFlag { number: try numbers.min(), has_more: numbers.size > 1 }
}

// The fewest keys that the fork's note, every arc, every label and the title fit above.
pub fn Strip.used_keys(self) -> Span {
  claim result.first <= @fork <= result.last

  // The strip stops short of an arc or a label only where the keyboard does.
  claim every figure in @figures {
    (result.first == 1 or @keyboard.tail_left(result.first) < leftmost(figure))
      and (result.last == 88 or rightmost(figure) < @keyboard.tail_right(result.last))
  }

  var left = @keyboard.mark(@fork), right = left
  for at, figure in @figures {
    invariant left <= @keyboard.mark(@fork) <= right
    invariant every done in @figures[..at] { left <= leftmost(done) and rightmost(done) <= right }

    left = min(left, figure.left())
    right = max(right, figure.right())
  }

  spare = edge_padding + max(0, title_width - (right - left)) / 2

  // A strip that ran past the piano's top key couldn't stand in its place.
  top = max(@keyboard.compass.top, @keyboard.note_at(right))
  Span { first: @keyboard.note_at(left - spare), last: min(top, @keyboard.note_at(right + spare)) }
}

// Every key that was measured, and any above those that a step needs.
pub fn Strip.every_key(self) -> Span {
  claim result.first == 1 and result.last >= @used_keys().last
  claim result.last >= if @keyboard.compass == :to_c8 { 88 } else { 85 }

  Span { first: notes.lowest, last: max(@keyboard.compass.top, @used_keys().last) }
}

// Every note that a step names is among the keys that get printed, with its end of the arc on it.
pub proof fn steps_stand_on_the_strip(variant: Variant, keyboard: Keyboard, at: Size) {
  require at < variant.steps.size

  spec strip = lay_out(variant, keyboard)
  spec keys = strip.used_keys()
  spec ends = match variant.steps[at].action {
    :tune(pair) | :check(pair) => (pair.from, pair.to)
    :remind(note) => (note, note)
  }

  spec (from, to) = (ends.0, ends.1)

  claim strip.figures[at].from_x == keyboard.mark(from)
    and strip.figures[at].to_x == keyboard.mark(to)
  claim keys.first <= from <= keys.last and keys.first <= to <= keys.last

  // The strip reaches past each mark, and the keys are in order, so it takes in that mark's key.
  figure = strip.figures[at]
  prove keys.first == 1 or keyboard.tail_left(keys.first) < leftmost(figure)
  keys_are_in_order(keyboard, from, keys.first)
  keys_are_in_order(keyboard, to, keys.first)
  keys_are_in_order(keyboard, keys.last, from)
  keys_are_in_order(keyboard, keys.last, to)
}

// A step that needs an unset note leaves a flag on that note's key, which is among those printed.
pub proof fn flags_reach_their_keys(
  variant: Variant,
  keyboard: Keyboard,
  at: Size,
  note: notes.Note,
) {
  require sequence.is_right_flag(variant.steps, variant.tuning.reference.fork.note, at, note)

  spec strip = lay_out(variant, keyboard)

  claim strip.key_flag(note) is some(flag) and flag.number <= at + 1
  claim strip.used_keys().first <= note <= strip.used_keys().last

  prove strip.figures[at].caption.unset == note
  steps_stand_on_the_strip(variant, keyboard, at)
}

pub proof fn missing_keys_are_reported(variant: Variant, keyboard: Keyboard, at: Size) {
  require at < variant.steps.size and keyboard.compass == :to_a7

  spec ends = variant.steps[at].action.ends()

  claim if ends.0 > 85 or ends.1 > 85 { lay_out(variant, keyboard).past_the_end().has(at + 1) }
}
