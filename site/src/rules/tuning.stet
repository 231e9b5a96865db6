// The frequency of every note, from a reference pitch and a temperament.
import json { Json }
import ./notes { Note, PitchClass }

pub type Hundredths = Decimal(2)
pub type Cents = Hundredths where -50 <= it <= 50, "must be from -50 to 50 cents"

// How far each note is from equal temperament, from C up to B.
pub type Offsets = [Cents; 12]

const no_offsets: Offsets = [0; 12]

// The note that's set from a fork before the first step, and the pitches that it may have.
pub table Fork | note: Note | lowest: Hundredths | highest: Hundredths {
  a4           | 49         | 380                | 480
  c5           | 52         | 450                | 572
  a3           | 37         | 190                | 240
  c4           | 40         | 225                | 286
}

pub data Reference is Json { fork: Fork, hertz: Hundredths }
  where fork.lowest <= hertz <= fork.highest

pub table Temperament | label: Str {
  equal               | "Equal temperament"
  werckmeister        | "Werckmeister III"
  vallotti            | "Vallotti"
  meantone            | "Quarter-comma meantone"
  own                 | "My own offsets"
}

// The tuner's own offsets are kept while she tries another temperament.
pub data Tuning is Json {
  reference: Reference = Reference { fork: :a4, hertz: 440 },
  temperament: Temperament = :equal,
  own_offsets: Offsets = no_offsets,
}

fn cents_in(ratio: F64) -> F64 { ratio.log2() * 1200.0 }

const pythagorean_comma = cents_in(531_441.0 / 524_288.0)
const syntonic_comma = cents_in(81.0 / 80.0)

// The offsets, with A's at 0, when the fifths above the `narrowed` notes are `by` cents narrow and
// the rest are pure. The fifth above G♯ takes what's left, which in meantone is the wolf.
fn from_fifths(narrowed: Str, by: F64) -> [F64; 12] {
  var offsets = [0.0; 12], lower = notes.pitch_class(notes.named("D♯4"))
  for _ in 0..11 {
    upper = (lower + 7) % 12
    narrowing = if narrowed.words().list().has(notes.letters[lower]) { by } else { 0.0 }
    offsets[upper] = offsets[lower] + cents_in(1.5) - narrowing - 700.0
    lower = upper
  }

  of_a = offsets[notes.pitch_class(notes.named("A4"))]
  for edit offset in offsets { offset -= of_a }
  offsets
}

const werckmeister_offsets = from_fifths("C G D B", pythagorean_comma / 4.0)
const vallotti_offsets = from_fifths("F C G D A E", pythagorean_comma / 6.0)
const meantone_offsets = from_fifths("D♯ A♯ F C G D A E B F♯ C♯", syntonic_comma / 4.0)

fn Tuning.exact_offset(self, place: PitchClass) -> F64 {
  match @temperament {
    :equal => 0.0
    :werckmeister => werckmeister_offsets[place]
    :vallotti => vallotti_offsets[place]
    :meantone => meantone_offsets[place]
    :own => to_float(@own_offsets[place])
  }
}

// These are for showing and copying. Rounding is enough to make a high pure interval beat.
pub fn Tuning.rounded_offsets(self) -> Offsets {
  var rounded = no_offsets
  for place in 0..12 {
    units = (@exact_offset(place) * 100.0).round().to_int() else panic("an offset isn't finite")
    rounded[place] = Hundredths.units(units)
  }

  rounded
}

fn to_float(number: Hundredths) -> F64 { F64(number.units) / 100.0 }

// Offsets count from the reference note's own, so that note always agrees with the fork.
pub fn Tuning.frequency(self, note: Note) -> F64 {
  anchor = @reference.fork.note
  shift = @exact_offset(notes.pitch_class(note)) - @exact_offset(notes.pitch_class(anchor))
  cents = F64(note - anchor) * 100.0 + shift
  to_float(@reference.hertz) * (cents / 1200.0).exp2()
}

// The new fork gets the pitch that its note already has, so the piano stays where it was.
pub fn Tuning.change_fork(edit self, fork: Fork) {
  exact = @frequency(fork.note) * 100.0
  to_a_tenth = (exact / 10.0).round() * 10.0

  // The old pitch may itself have been rounded, as C4's 261.63 is from A4's 440. So a whole tenth
  // is chosen if it would have given that pitch.
  old_units = F64(@reference.hertz.units)
  is_as_good = (old_units * to_a_tenth / exact).round() == old_units
  units = if is_as_good { to_a_tenth } else { exact.round() }
  hertz = Hundredths.units(units.to_int_clamped(fork.lowest.units, fork.highest.units))
  @reference = Reference { fork, hertz }
}

// Makes the current temperament's offsets the tuner's own, so that she can adjust them.
pub fn Tuning.adopt_offsets(edit self) {
  @own_offsets = @rounded_offsets()
  @temperament = :own
}

// Writes 440.00 as "440", and 442.50 as "442.5".
pub fn without_zeros(number: Hundredths) -> Text {
  places = if number.units % 100 == 0 { 0 } else if number.units % 10 == 0 { 1 } else { 2 }
  to_float(number).to_fixed(places)
}

pub fn Tuning.summary(self) -> Text {
  note = notes.name(@reference.fork.note)
  "{note} = {without_zeros(@reference.hertz)} Hz · {@temperament.label}"
}
