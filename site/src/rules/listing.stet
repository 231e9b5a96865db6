// Sets the steps out in order, on pages for the music desk. Lengths are in micrometers, from the
// top left corner of a page's margins.
import ./captions { Caption }
import ./keyboard { mm }
import ./labels { Figure }
import ./layout { Strip }
import ./lettering
import ./sheets { Paper }

// This is 11 points.
pub const type_size = 3900

pub const line_height = 5100
pub const wording_left = 100 * mm
const header_height = 19 * mm
const heading_height = 9 * mm
const row_padding = 1500

// A step, with its wording in `lines`. Any heading goes just above `top`.
pub data Row { heading: Text, caption: Caption, lines: List<Text>, top: Int }

pub fn Row.bottom(self) -> Int {
  notice_lines = if @caption.notice is none { 0 } else { 1 }
  @top + max(1, @lines.size + notice_lines) * line_height + row_padding
}

pub fn page_height(paper: Paper) -> Int { paper.height - 2 * sheets.margin }

fn row_below(y: Int, heading: Str, caption: Caption, paper: Paper) -> Row {
  // The rest of the width is for letters that are wider than they're taken to be, such as Ю.
  width = (paper.room() - wording_left) * 3 / 4
  Row {
    heading,
    caption,
    lines: lettering.wrap(caption.step.wording, type_size, width),
    top: y + (if heading.is_empty() { 0 } else { heading_height }),
  }
}

spec fn captions_in(rows: [Row]) -> [Caption] { rows.map(row => row.caption) }

spec fn captions_of(figures: [Figure]) -> [Caption] { figures.map(figure => figure.caption) }

// No step overlaps the next, and only one that's too tall for a page could run into the margin.
spec fn fits(page: [Row], paper: Paper) -> Bool {
  every at in 1..page.size {
    page[at - 1].bottom() <= page[at].top and page[at].bottom() + 24 * mm <= paper.height
  }
}

// A stage's heading is over its first step, and again at the top of any page that it runs on to.
pub fn pages(strips: [Strip], paper: Paper) -> List<List<Row>> {
  // Every step of these strips is on just one page, in order.
  claim identical(
    result.flat_map(page => captions_in(page)),
    strips.flat_map(strip => captions_of(strip.figures)),
  )
  claim every page in result { page.size > 0 and fits(page, paper) }

  var full = List<List<Row>>(), rows = List<Row>()
  for done, strip in strips {
    invariant identical(
      full.flat_map(page => captions_in(page)) + captions_in(rows),
      strips[..done].flat_map(it => captions_of(it.figures)),
    )

    for at, figure in strip.figures {
      invariant fits(rows, paper) and every page in full { page.size > 0 and fits(page, paper) }
      invariant identical(
        full.flat_map(page => captions_in(page)) + captions_in(rows),
        strips[..done].flat_map(it => captions_of(it.figures)) + captions_of(strip.figures[..at]),
      )

      y = rows.last()?.bottom() else header_height
      var row = row_below(y, if at == 0 { strip.stage_title } else { "" }, figure.caption, paper)
      if row.bottom() > page_height(paper) and not rows.is_empty() {
        full.push(replace(edit rows, []))
        row = row_below(header_height, strip.stage_title, figure.caption, paper)
      }

      rows.push(row)
    }
  }

  if not rows.is_empty() { full.push(rows) }
  full
}
