// What a strip says on a key besides its name: the number of the step that sets it, and its flag.
import ./labels { Figure }
import ./notes { Note }
import ./sequence { Step }

// A key has the number of the first of this stage's steps that sets it, or else of the first from
// an earlier stage.
pub type KeyNumber = this_stage(Int) | earlier_stage(Int)

// The number on each key from A0 up, for the stage whose steps are `steps[start..end]`.
pub fn numbers(steps: [Step], start: Size, end: Size) -> List<KeyNumber?> {
  require start <= end <= steps.size
  claim result.size == 88
  claim every note: Note { is_right_number(steps, start, end, note, result[note - 1]) }

  (own, earlier) = (first_setters(steps, start, end), first_setters(steps, 0, start))
  List.filled_by(notes.highest, at => match (own[at], earlier[at]) {
    (some(number), _) => some(KeyNumber.this_stage(number))
    (none, some(number)) => some(KeyNumber.earlier_stage(number))
    (none, none) => none
  })
}

// For each note, the number of the first of `steps[start..end]` that sets it.
fn first_setters(steps: [Step], start: Size, end: Size) -> List<Int?> {
  require start <= end <= steps.size
  claim result.size == 88
  claim every note: Note { is_first_setter(steps, start, end, note, result[note - 1]) }

  var found: List<Int?> = List.filled(notes.highest, none)
  for at in start..end {
    if steps[at].action is :tune(pair) and found[pair.to - 1] is none {
      found[pair.to - 1] = at + 1
    }
  }

  found
}

pub spec fn is_right_number(
  steps: [Step],
  start: Size,
  end: Size,
  note: Note,
  found: KeyNumber?,
) -> Bool {
  match found {
    some(:this_stage(number)) => is_first_setter(steps, start, end, note, number)
    some(:earlier_stage(number)) => is_first_setter(steps, start, end, note, none)
      and is_first_setter(steps, 0, start, note, number)
    none => is_first_setter(steps, 0, end, note, none)
  }
}

spec fn is_first_setter(steps: [Step], start: Size, end: Size, note: Note, number: Int?) -> Bool {
  before = (number else (end + 1)) - 1
  (number is none or (start <= before < min(end, steps.size) and steps[before].sets(note)))
    and every at in start..min(before, steps.size) { not steps[at].sets(note) }
}

// A key's flag gives the lowest number among this stage's steps whose flags name its note.
pub data KeyFlag { number: Int, has_more: Bool }

// Such as "4", or "2+" if later steps' flags name the note too.
pub fn KeyFlag.label(self) -> Text {
  if @has_more { "{@number}+" } else { "{@number}" }
}

pub fn flag(figures: [Figure], note: Note) -> KeyFlag? {
  spec naming = figures.count(figure => figure.caption.flag() == note)
  claim (result is none) == (naming == 0)
  claim if result is some(found) {
    found.has_more == (naming > 1)
      and any first in figures {
        first.caption.flag() == note and first.caption.number == found.number
      }
      and every other in figures {
        other.caption.flag() != note or other.caption.number >= found.number
      }
  }

  numbers = figures.filter(it => it.caption.flag() == note).map(it => it.caption.number)
  KeyFlag { number: try numbers.min(), has_more: numbers.size > 1 }
}
