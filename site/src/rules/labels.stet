// Gives each step's label its size and its place. Lengths are in micrometers. x runs along the
// keyboard from the left edge of A0, and y runs down from the top of the strip.
import ./captions { Caption }
import ./keyboard { Keyboard, mm }
import ./lettering
import ./placing { Frame, Wish }
import ./sequence { Action, Pin }
import ./tuning { Tuning }

// Arcs stand on this line, and the keys' names are below it. Black keys stand in front of the
// face's last 13 mm, so only the keys' outlines and ticks go there.
pub const baseline = 97 * mm

// Labels keep below the title.
const title_height = 14 * mm

// A label has its number at the left, beside its rate and its notes. Any wording goes below.
pub const badge_width = 7600
pub const label_padding = 1500
pub const heading_height = 8800
pub const line_height = 3400
pub const headline_size = 3500
pub const headline_width = 20 * mm
pub const small_size = 2800
const max_wording_width = 36 * mm

// One step as it's drawn. `from_x` and `to_x` are its notes' marks.
pub data Figure { caption: Caption, lines: List<Text>, from_x: Int, to_x: Int, label: Frame }

pub fn Figure.left(self) -> Int { min(@label.left(), min(@from_x, @to_x)) }

pub fn Figure.right(self) -> Int { max(@label.right(), max(@from_x, @to_x)) }

fn Figure.middle(self) -> Int { (@from_x + @to_x) / 2 }

fn label_area(keyboard: Keyboard) -> Frame {
  height = baseline - 7 * mm - title_height
  length = keyboard.tail_right(keyboard.compass.top)
  Frame { x: length / 2, y: title_height + height / 2, width: length - 2 * mm, height }
}

// Every rate gets the same room, so labels stay put when the tuning changes.
fn label_size(caption: Caption, lines: [Text]) -> (Int, Int) {
  var width = badge_width + max(headline_width, lettering.width(caption.subject(), small_size))
  var height = heading_height + lines.size * line_height
  for line in lines {
    width = max(width, label_padding + lettering.width(line, small_size))
  }

  if caption.notice_line() is some(line) {
    width = max(width, badge_width + lettering.width(line, small_size))
    height += line_height + mm
  }

  (width + label_padding, height)
}

// A wider interval would like a taller arc, so that arcs nest.
fn ideal_figure(caption: Caption, keyboard: Keyboard) -> Figure {
  (from, to) = caption.step.action.ends()
  (from_x, to_x) = (keyboard.mark(from), keyboard.mark(to))
  lines = lettering.wrap(caption.step.wording, small_size, max_wording_width)
  (width, height) = label_size(caption, lines)
  rise = 12 * mm + (from_x - to_x).abs() * 3 / 8
  label = Frame { x: 0, y: 0, width, height }.moved_to(
    (from_x + to_x) / 2,
    baseline - rise,
    label_area(keyboard),
  )
  Figure { caption, lines, from_x, to_x, label }
}

// How a step is shown before it's added. It takes no notice of the other steps, so a pointer that
// runs along the keys doesn't have the whole strip laid out for each.
pub fn sketch(action: Action, tuning: Tuning, keyboard: Keyboard) -> Figure {
  ideal_figure(captions.alone(action, tuning), keyboard)
}

// Moves the label, as far as the strip's edges allow.
pub fn Figure.nudge(edit self, across: Int, down: Int, keyboard: Keyboard) {
  @label = @label.moved_to(@label.x + across, @label.y + down, label_area(keyboard))
}

// The pin that would hold the label where it is now.
pub fn Figure.pin(self) -> Pin {
  Pin { across: i32(@label.x - @middle()), up: i32(baseline - @label.y) }
}

fn Figure.wish(self, area: Frame) -> Wish {
  pinned = @caption.step.pin.map(
    pin => @label.moved_to(@middle() + pin.across, baseline - Int(pin.up), area)
  )
  Wish { ideal: @label, pinned }
}

// Places some steps' labels as if there were no others.
pub fn place_figures(said: [Caption], keyboard: Keyboard) -> List<Figure> {
  claim result.size == said.size
  claim every at, figure in result { draws(figure, said[at], keyboard) }

  area = label_area(keyboard)
  ideals = said.map(caption => ideal_figure(caption, keyboard))
  frames = placing.place(ideals.map(figure => figure.wish(area)), area)
  List.filled_by(ideals.size, at => Figure { ..ideals[at], label: frames[at] })
}

// Wherever its label goes, an arc stands on its own notes' marks, and keeps its caption. No label
// comes down over the keys, where it could hide a flag.
pub spec fn draws(figure: Figure, caption: Caption, keyboard: Keyboard) -> Bool {
  figure.from_x == keyboard.mark(caption.step.action.ends().0)
    and figure.to_x == keyboard.mark(caption.step.action.ends().1)
    and identical(figure.caption, caption)
    and figure.label.bottom() < baseline
}
