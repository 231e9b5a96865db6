// Finds a place for each label. Lengths are in micrometers, and y runs down from the strip's top.
import ./keyboard { mm }

// A rectangle, by its middle and its size.
pub data Frame { x: Int, y: Int, width: Int, height: Int }

pub fn Frame.left(self) -> Int { @x - @width / 2 }
pub fn Frame.right(self) -> Int { @left() + @width }
pub fn Frame.top(self) -> Int { @y - @height / 2 }
pub fn Frame.bottom(self) -> Int { @top() + @height }

pub fn Frame.is_within(self, gap: Int, other: Frame) -> Bool {
  (@x - other.x).abs() * 2 < @width + other.width + 2 * gap
    and (@y - other.y).abs() * 2 < @height + other.height + 2 * gap
}

// The same frame, as near to a point as it can be without leaving the area. One that's too tall
// sticks out at the top, since the keys are below.
pub fn Frame.moved_to(self, x: Int, y: Int, area: Frame) -> Frame {
  claim result.width == @width and result.height == @height
  claim if @width <= area.width {
    area.left() <= result.left() and result.right() <= area.right()
  }

  claim if @height <= area.height { area.top() <= result.top() }
  claim result.bottom() <= area.bottom()

  left = max(area.left(), min(x - @width / 2, area.right() - @width))
  top = min(max(area.top(), y - @height / 2), area.bottom() - @height)
  Frame { ..self, x: left + @width / 2, y: top + @height / 2 }
}

// Where a label would like to be, and where it was dragged to, if it was.
pub data Wish { ideal: Frame, pinned: Frame? }

spec fn Wish.is_above(self, line: Int) -> Bool {
  @ideal.bottom() <= line and (@pinned else @ideal).bottom() <= line
}

const spacing = 2 * mm
const stride = 3 * mm
const max_strides = 28

// Going sideways counts for more, since it skews the arc.
fn cost(across: Int, down: Int) -> Int { 2 * across * across + down * down }

// The moves to try, shortest first.
const moves = all_moves()

fn all_moves() -> List<(Int, Int)> {
  var found = List<(Int, Int)>()
  for across in -max_strides..=max_strides {
    for down in -max_strides..=max_strides { found.push((across * stride, down * stride)) }
  }

  found.sorted_by(((across, down)) => cost(across, down))
}

// If there's no room anywhere, the label stays where it wanted to be.
fn nearest_free(ideal: Frame, taken: [Frame], area: Frame) -> Frame {
  claim result == ideal or result.bottom() <= area.bottom()

  nearby = taken.filter(other => ideal.is_within(max_strides * stride + spacing, other))
  for (across, down) in moves {
    (x, y) = (ideal.x + across, ideal.y + down)
    tried = ideal.moved_to(x, y, area)

    // A move that overshoots the top or the bottom would only repeat a shorter one.
    if (tried.y - y).abs() >= stride { continue }
    if not nearby.any(other => tried.is_within(spacing, other)) { return tried }
  }

  free_along_the_strip(ideal, taken, area) else ideal
}

// Trying every move along the whole strip would be slow, so this slides along each row instead.
fn free_along_the_strip(ideal: Frame, taken: [Frame], area: Frame) -> Frame? {
  claim if result is some(free) { free.bottom() <= area.bottom() }

  var found = List<Frame>()
  for down in 0..=area.height - ideal.height by stride {
    start = ideal.moved_to(ideal.x, area.top() + ideal.height / 2 + down, area)
    for direction in [-1, 1] {
      if slide(start, direction, taken, area) is some(free) { found.push(free) }
    }
  }

  found.min_by(free => cost(free.x - ideal.x, free.y - ideal.y))
}

// The first free place to the left or to the right, past each label that's in the way.
fn slide(start: Frame, direction: Int, taken: [Frame], area: Frame) -> Frame? {
  var tried = start
  while area.left() <= tried.left() and tried.right() <= area.right() {
    other = taken.first_where(it => tried.is_within(spacing, it)) else return tried
    tried.x = other.x + direction * ((other.width + tried.width).ceil_div(2) + spacing)
  }

  none
}

// Labels are first placed as if none had been dragged, and then only those that a dragged one
// covers are moved. So dragging one label doesn't shuffle all the others.
pub fn place(wishes: [Wish], area: Frame) -> List<Frame> {
  claim if wishes.all(wish => wish.is_above(area.bottom())) {
    every frame in result { frame.bottom() <= area.bottom() }
  }

  var frames = List<Frame>()
  for wish in wishes { frames.push(nearest_free(wish.ideal, frames, area)) }

  for at, wish in wishes {
    if wish.pinned is some(pinned) { frames[at] = pinned }
  }

  dragged = wishes.filter_map(wish => wish.pinned)
  for at, wish in wishes {
    if wish.pinned is none and dragged.any(other => frames[at].is_within(0, other)) {
      frames[at] = nearest_free(frames[at], frames[..at] + frames[at + 1..], area)
    }
  }

  frames
}

// Whether two frames share more than the micrometer that halving a size can round away.
pub spec fn overlap(a: Frame, b: Frame) -> Bool {
  min(a.right(), b.right()) - max(a.left(), b.left()) > 1
    and min(a.bottom(), b.bottom()) - max(a.top(), b.top()) > 1
}

pub fn is_covered(frames: [Frame], at: Size) -> Bool {
  require at < frames.size
  claim every other, frame in frames {
    if other != at and overlap(frames[at], frame) { result }
  }

  for other, frame in frames {
    if other != at and frames[at].is_within(0, frame) { return true }
  }

  false
}
