// The 88 notes of a piano, and their names.

pub const lowest = 1
pub const highest = 88

// Notes have the numbers that are stamped on a piano's keys, so A0 is 1 and A4 is 49.
pub type Note = Int where lowest <= it <= highest

// A note's place in its octave, where C is 0 and B is 11.
pub type PitchClass = Int where 0 <= it < 12

pub const letters: List<Text> = ["C", "C♯", "D", "D♯", "E", "F", "F♯", "G", "G♯", "A", "A♯", "B"]

pub fn pitch_class(note: Note) -> PitchClass { (note + 8) % 12 }

pub fn octave(note: Note) -> Int { (note + 8) / 12 }

pub fn is_black(note: Note) -> Bool { pitch_class(note) is 1 | 3 | 6 | 8 | 10 }

pub fn name(note: Note) -> Text { "{letters[pitch_class(note)]}{octave(note)}" }

// This is for names that are written in the source, so a wrong one is a bug.
pub fn named(wanted: Str) -> Note {
  for note in lowest..=highest {
    if name(note) == wanted { return note }
  }

  panic("no note has that name")
}

// A run of neighboring notes, with both of its ends.
pub data Span { first: Note, last: Note } where first <= last
