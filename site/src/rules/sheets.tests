import ./notes { named }

// Each white key of this keyboard is 24.5 mm wide.
const wide = Keyboard { width: 1274 * mm }

fn describe(pieces: [Piece]) -> Text {
  pieces.map(piece => "{notes.name(piece.keys.first)}-{notes.name(piece.keys.last)}").join(" ")
}

test "a whole keyboard takes five sheets of A4" {
  pieces = split(wide, Span { first: 1, last: 88 }, :a4)

  // There's room for 261 mm beside a tab. C♯2 ends at 249.9 mm, and D2 at 264.6.
  expect describe(pieces) == "A0-C♯2 D2-G3 G♯3-C♯5 D5-G6 G♯6-C8"
  expect pieces.sum(piece => piece.join_at()) == 1274 * mm
}

test "a strip that only fits without a tab stays on one sheet" {
  // These 19 keys take 171.5 mm and 98 mm, and the sheet has room for 273.
  pieces = split(wide, Span { first: named("F3"), last: named("B4") }, :a4)
  expect pieces.map(piece => piece.cut_width()) == [269_500]
}

test "no piece has room for another key" (keyboard: Keyboard, keys: Span, paper: Paper) {
  for piece in split(keyboard, keys, paper) {
    if not piece.has_tab { continue }
    expect keyboard.tail_right(piece.keys.last + 1) - piece.left + tab_width > paper.room()
  }
}
