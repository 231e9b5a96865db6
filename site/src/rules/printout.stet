// What goes to the printer, and how much of it there is.
import ./curves { in_mm }
import ./layout { Strip }
import ./sheets { Piece }

// The strips of every stage, or just of the chosen one. An empty stage prints nothing, but a
// variant with no steps prints one blank strip.
pub fn strips(all: [Strip], chosen: Size?) -> List<Strip> {
  spec has_steps = any strip in all { strip.figures.size > 0 }
  claim if has_steps {
    identical(
      result,
      all.filter(strip => strip.figures.size > 0 and (chosen else strip.stage) == strip.stage),
    )
  }

  claim if not has_steps and chosen is none { result.size == min(1, all.size) }

  if all.all(strip => strip.figures.is_empty()) {
    return all.filter(strip => chosen is none or strip.stage == chosen).first_items(1)
  }

  all.filter(strip => (chosen is none or strip.stage == chosen) and not strip.figures.is_empty())
}

// Each strip's pieces, which take a sheet apiece, and the number of pages in the list.
pub data Tally { pieces: List<List<Piece>>, pages: Int }

pub fn Tally.needs_glue(self) -> Bool { @pieces.any(own => own.size > 1) }

// Such as "2 sheets and a list of 1 page".
pub fn Tally.heading(self) -> Text {
  count = @pieces.sum(own => own.size).with_noun("sheet", "sheets")
  if @pages == 0 { count } else { "{count} and a list of {@pages.with_noun("page", "pages")}" }
}

// Such as "The strips are 343 and 178 mm long", or none if no strip is printed.
pub fn Tally.lengths(self) -> Text? {
  var glued = @pieces.map(own => in_mm(own.sum(piece => piece.join_at())).to_fixed(0))
  last = try glued.pop()
  if glued.is_empty() { return "The strip is {last} mm long" }
  "The strips are {glued.join(", ")} and {last} mm long"
}
