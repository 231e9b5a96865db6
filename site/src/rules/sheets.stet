// Splits a strip into pieces that each fit on a sheet of paper. Lengths are in micrometers.
import ./keyboard { Keyboard, mm }
import ./notes { Note, Span }

// Sheets lie on their long side.
pub table Paper | label: Str  | width: Int | height: Int {
  a4            | "A4"        | 297_000    | 210_000
  letter        | "US Letter" | 279_400    | 215_900
  legal         | "US Legal"  | 355_600    | 215_900
  a3            | "A3"        | 420_000    | 297_000
}

// Printers can't reach the edge of the paper.
pub const margin = 12 * mm

// Every piece but the last goes on this far past its join, and the next piece is glued over that.
pub const tab_width = 12 * mm

pub fn Paper.room(self) -> Int { @width - 2 * margin }

// A piece shows the strip from `left` to `right`, which are measured along the keyboard.
pub data Piece { keys: Span, left: Int, right: Int, has_tab: Bool }

// How far from this piece's left cut a place on the keyboard is printed.
pub fn Piece.printed_at(self, place: Int) -> Int { place - @left }

// Where the line is printed that the next piece's left cut is laid on.
pub fn Piece.join_at(self) -> Int { @printed_at(@right) }

pub fn Piece.cut_width(self) -> Int {
  @join_at() + (if @has_tab { tab_width } else { 0 })
}

// The tab shows the start of the next piece.
pub fn Piece.keys_with_tab(self) -> Span {
  Span { first: @keys.first, last: @keys.last + (if @has_tab { 1 } else { 0 }) }
}

fn longest_piece(keyboard: Keyboard, rest: Span, paper: Paper) -> Piece {
  claim result.cut_width() <= paper.room()

  left = keyboard.tail_left(rest.first)
  if keyboard.tail_right(rest.last) - left <= paper.room() {
    return Piece { keys: rest, left, right: keyboard.tail_right(rest.last), has_tab: false }
  }

  var last = rest.first
  while keyboard.tail_right(last + 1) - left + tab_width <= paper.room() { last += 1 }

  Piece {
    keys: Span { first: rest.first, last },
    left,
    right: keyboard.tail_right(last),
    has_tab: true,
  }
}

// Joins fall between keys, so that no mark or note name is cut in two.
pub fn split(keyboard: Keyboard, keys: Span, paper: Paper) -> List<Piece> {
  claim result.size > 0
  claim result[0].keys.first == keys.first and result[result.size - 1].keys.last == keys.last
  claim every at in 1..result.size { result[at].keys.first == result[at - 1].keys.last + 1 }
  claim every at in 0..result.size { result[at].has_tab == (at < result.size - 1) }
  claim every piece in result {
    piece.left == keyboard.tail_left(piece.keys.first)
      and piece.right == keyboard.tail_right(piece.keys.last)
  }

  // Nothing is lost in a printer's margins.
  claim every piece in result { piece.cut_width() + 24 * mm <= paper.width }

  var pieces = List<Piece>(), first = keys.first
  loop {
    piece = longest_piece(keyboard, Span { first, last: keys.last }, paper)
    pieces.push(piece)
    if not piece.has_tab { return pieces }
    first = piece.keys.last + 1
  }
}

// Where a piece's left cut ends up, once each piece has been laid on the join line before it.
spec fn glued_at(pieces: [Piece], at: Int) -> Int {
  if at <= 0 or at > pieces.size { 0 } else { glued_at(pieces, at - 1) + pieces[at - 1].join_at() }
}

// With the glued strip's left end at the left of its first key, every mark is exactly over the
// middle of its own key, however many joins come before it.
pub proof fn marks_line_up(keyboard: Keyboard, keys: Span, paper: Paper, at: Size, note: Note) {
  spec pieces = split(keyboard, keys, paper)

  require at < pieces.size

  claim keyboard.tail_left(keys.first)
      + glued_at(pieces, at)
      + pieces[at].printed_at(keyboard.mark(note))
    == keyboard.mark(note)

  if at > 0 { marks_line_up(keyboard, keys, paper, at - 1, note) }
}

// No mark is cut off, or hidden where the next piece is glued.
pub proof fn marks_are_clear_of_the_joins(
  keyboard: Keyboard,
  keys: Span,
  paper: Paper,
  at: Size,
  note: Note,
) {
  spec pieces = split(keyboard, keys, paper)

  require at < pieces.size and pieces[at].keys.first <= note <= pieces[at].keys.last

  claim 4 * mm < pieces[at].printed_at(keyboard.mark(note)) < pieces[at].join_at() - 4 * mm
}
