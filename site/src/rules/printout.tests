import ./keyboard { mm }
import ./notes { Span }

// A strip's pieces, from their lengths in millimeters.
fn glued_from(lengths: [Int]) -> List<Piece> {
  keys = Span { first: 1, last: 1 }
  lengths.map(length => Piece { keys, left: 0, right: length * mm, has_tab: false })
}

test "a tally counts every strip's sheets, and gives each strip's glued length" {
  tally = Tally { pieces: [glued_from([250, 93]), glued_from([178]), glued_from([140])], pages: 2 }
  expect tally.heading() == "4 sheets and a list of 2 pages" and tally.needs_glue()
  expect tally.lengths() == "The strips are 343, 178 and 140 mm long"
}

test "one piece needs no glue, and an empty stage has no length" {
  one = Tally { pieces: [glued_from([260])], pages: 0 }
  expect one.heading() == "1 sheet" and not one.needs_glue()
  expect one.lengths() == "The strip is 260 mm long"
  empty = Tally { pieces: [], pages: 0 }
  expect empty.heading() == "0 sheets" and empty.lengths() is none
}
