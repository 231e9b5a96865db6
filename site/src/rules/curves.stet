// The shapes of arcs, as SVG paths in millimeters.
import ./keyboard { mm }
import ./labels { Figure, baseline }

pub fn in_mm(length: Int) -> F64 { F64(length) / F64(mm) }

fn point(x: Int, y: Int) -> Text { "{in_mm(x)} {in_mm(y)}" }

// An arc peaks at its label, unless that would make it lean out past one of its feet.
fn peak_x(figure: Figure) -> Int {
  inset = (figure.from_x - figure.to_x).abs() / 6
  figure.label.x.clamp(
    min(figure.from_x, figure.to_x) + inset,
    max(figure.from_x, figure.to_x) - inset,
  )
}

// An arc leaves its foot at a slant, so that those which share a note fan out from it.
fn foot_handle(figure: Figure, foot: Int) -> (Int, Int) {
  (foot + (peak_x(figure) - foot) / 5, baseline - (baseline - figure.label.y) * 3 / 5)
}

fn peak_handle(figure: Figure, foot: Int) -> Text {
  point((foot + peak_x(figure)) / 2, figure.label.y)
}

pub fn arc(figure: Figure) -> Text {
  (from, to) = (figure.from_x, figure.to_x)
  (leaving, landing) = (foot_handle(figure, from), foot_handle(figure, to))
  peak = point(peak_x(figure), figure.label.y)
  rise = "C {point(leaving.0, leaving.1)} {peak_handle(figure, from)} {peak}"
  fall = "C {peak_handle(figure, to)} {point(landing.0, landing.1)} {point(to, baseline)}"
  "M {point(from, baseline)} {rise} {fall}"
}

// The line that ties a label to its arc, if it has been moved too far for the arc to follow.
pub fn leader(figure: Figure) -> Text? {
  if peak_x(figure) == figure.label.x { return none }
  "M {point(peak_x(figure), figure.label.y)} H {in_mm(figure.label.x)}"
}

// Moves an arrowhead that points right, from the origin to where the arc lands.
pub fn arrow_transform(figure: Figure) -> Text {
  (x, y) = foot_handle(figure, figure.to_x)
  angle = F64(baseline - y).atan2(F64(figure.to_x - x)).to_degrees()
  "translate({point(figure.to_x, baseline)}) rotate({angle.to_fixed(1)})"
}
