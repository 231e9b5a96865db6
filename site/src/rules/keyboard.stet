// Where each key is on a measured keyboard. Every length is a whole number of micrometers from the
// left edge of A0, and is worked out from there, so rounding never adds up along the strip.
import json { Json }
import ./notes { Note }

pub const mm = 1000
pub const inch = 25_400

// These allow for narrow keyboards, and refuse a width that was typed in the wrong unit.
pub const min_width = 900 * mm
pub const max_width = 1400 * mm

pub type Width = Int where min_width <= it <= max_width

// The keys that the tape was laid across. Many older pianos stop at A7.
pub table Compass | label: Str           | white_keys: Int | top: Note {
  to_c8           | "A0 to C8 (88 keys)" | 52              | 88
  to_a7           | "A0 to A7 (85 keys)" | 50              | 85
}

pub data Keyboard is Json { width: Width = 1225 * mm, compass: Compass = :to_c8 }

// The strip meets the keys at their tails, where the black ones lie between the white ones. There,
// C to E share three white keys' width among five, and F to B share four among seven. With 70 parts
// to a white key, both shares are whole numbers.
const white_parts = 70
const c_to_e_parts = 42
const f_to_b_parts = 40
const whites_below_a0 = 5

// Where A7 is the top key, no black key takes this share of its tail.
const a7_extra_parts = 10

fn parts_to_tail(compass: Compass, note: Note) -> Int {
  if note == notes.lowest { return 0 }
  place = notes.pitch_class(note)
  in_octave = min(place, 5) * c_to_e_parts + max(place - 5, 0) * f_to_b_parts
  extra = if note > compass.top { a7_extra_parts } else { 0 }
  (notes.octave(note) * 7 - whites_below_a0) * white_parts + in_octave + extra
}

fn parts_past_tail(compass: Compass, note: Note) -> Int {
  if note == notes.highest { 52 * white_parts } else { parts_to_tail(compass, note + 1) }
}

fn Keyboard.length_of(self, parts: Int) -> Int {
  @width * parts / (@compass.white_keys * white_parts)
}

pub fn Keyboard.tail_left(self, note: Note) -> Int { @length_of(parts_to_tail(@compass, note)) }

pub fn Keyboard.tail_right(self, note: Note) -> Int { @length_of(parts_past_tail(@compass, note)) }

// Where a note's mark goes, which is the middle of its key's tail.
pub fn Keyboard.mark(self, note: Note) -> Int {
  claim @tail_left(note) + 4 * mm < result < @tail_right(note) - 4 * mm

  (@tail_left(note) + @tail_right(note)) / 2
}

// The length of all 88 keys, even if fewer were measured.
pub fn Keyboard.length(self) -> Int { @tail_right(notes.highest) }

// The note whose tail is at this place, or the nearest one if it's off the end.
pub fn Keyboard.note_at(self, place: Int) -> Note {
  claim result == notes.lowest or @tail_left(result) <= place
  claim result == notes.highest or place < @tail_right(result)

  var note: Note = notes.lowest
  while note < notes.highest and @tail_right(note) <= place { note += 1 }
  note
}

fn whites_below(note: Note) -> Int {
  place = notes.pitch_class(note)
  notes.octave(note) * 7 - whites_below_a0 + (if place < 5 { place + 1 } else { place + 2 }) / 2
}

// The left and right edges of a key where it's played. A white key is wider there than at its tail.
pub fn Keyboard.front(self, note: Note) -> (Int, Int) {
  if notes.is_black(note) { return (@tail_left(note), @tail_right(note)) }
  parts = whites_below(note) * white_parts
  (@length_of(parts), @length_of(parts + white_parts))
}

// The keys fill exactly the width that was measured, with no gaps between them.
pub proof fn keys_fill_the_width(keyboard: Keyboard, note: Note) {
  spec top = if keyboard.compass == :to_c8 { 88 } else { 85 }

  claim keyboard.tail_left(1) == 0 and keyboard.front(1).0 == 0
  claim if note < 88 { keyboard.tail_right(note) == keyboard.tail_left(note + 1) }
  claim keyboard.tail_right(top) == keyboard.width and keyboard.front(top).1 == keyboard.width
}

pub proof fn keys_are_in_order(keyboard: Keyboard, low: Note, high: Note) {
  claim if low < high { keyboard.tail_right(low) <= keyboard.tail_left(high) }
}

// An apprentice who follows a mark toward herself never ends up on a neighboring key.
pub proof fn mark_is_over_its_key(keyboard: Keyboard, note: Note) {
  claim keyboard.front(note).0 < keyboard.mark(note) < keyboard.front(note).1
}

// The middle of a key's tail, in seventieths of a white key from the left edge of A0. Key 4 is C1,
// which has two white keys below it. The end keys lack a black neighbor, so their tails are wider.
spec fn middle_of_tail(compass: Compass, note: Note) -> Int {
  if note <= 3 { return [30, 80, 120][note - 1] }
  if compass == :to_a7 and note >= 85 { return 50 * 70 + [-25, 20, 60, 110][note - 85] }
  if note == 88 { return 51 * 70 + 35 }
  from_c = [21, 63, 105, 147, 189, 230, 270, 310, 350, 390, 430, 470][(note - 4) % 12]
  (2 + (note - 4) / 12 * 7) * 70 + from_c
}

// Each mark is within two micrometers of where it belongs, if the white keys are all of one width.
pub proof fn marks_share_the_width_evenly(keyboard: Keyboard, note: Note) {
  spec white_keys = if keyboard.compass == :to_c8 { 52 } else { 50 }
  spec wanted = keyboard.width * middle_of_tail(keyboard.compass, note) / (white_keys * 70)

  claim wanted - 1 <= keyboard.mark(note) <= wanted
}
