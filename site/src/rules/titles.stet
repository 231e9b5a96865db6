// Sizes a strip's title. Lengths are in micrometers.
import ./keyboard { mm }
import ./layout { Strip, edge_padding }
import ./lettering

const min_width = 130 * mm

// This much fits on a strip's first piece, on any paper.
const max_width = 226 * mm

// The room that the title takes, with its padding. A variant's name is shrunk to fit the shortest
// strip, but with a stage's it would be too small.
pub fn width(strip: Strip) -> Int {
  if strip.stage_title.is_empty() { return min_width }
  (lettering.width(strip.whole_title(), 4 * mm) + 2 * edge_padding).clamp(min_width, max_width)
}

pub fn type_size(strip: Strip) -> Int {
  lettering.bold_size_to_fit(strip.whole_title(), 4600, width(strip) - 2 * edge_padding)
}
