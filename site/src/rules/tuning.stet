// The frequency of every note, from a reference pitch and a temperament.
import json { Json }
import ./notes { Note }

pub type Hundredths = Decimal(2)
pub type Cents = Hundredths where -50 <= it <= 50, "must be from -50 to 50 cents"

// How far each note is from equal temperament, from C up to B.
pub type Offsets = [Cents; 12]

const no_offsets: Offsets = [0; 12]

// The note that's set from a fork before the first step, and the pitches that it may have.
pub table Fork | note: Note | lowest: Hundredths | highest: Hundredths {
  a4           | 49         | 380                | 480
  c5           | 52         | 450                | 572
  a3           | 37         | 190                | 240
  c4           | 40         | 225                | 286
}

pub data Reference is Json { fork: Fork, hertz: Hundredths }
  where fork.lowest <= hertz <= fork.highest

pub table Temperament | label: Str {
  equal               | "Equal temperament"
  werckmeister        | "Werckmeister III"
  vallotti            | "Vallotti"
  meantone            | "Quarter-comma meantone"
  own                 | "My own offsets"
}

// The tuner's own offsets are kept while she tries another temperament.
pub data Tuning is Json {
  reference: Reference = Reference { fork: :a4, hertz: 440 },
  temperament: Temperament = :equal,
  own_offsets: Offsets = no_offsets,
}

pub fn Tuning.offsets(self) -> Offsets {
  match @temperament {
    :equal => no_offsets
    :werckmeister => [11.73, 1.96, 3.91, 5.87, 1.96, 9.78, 0, 7.82, 3.91, 0, 7.82, 3.91]
    :vallotti => [5.87, 0, 1.96, 3.91, -1.96, 7.82, -1.96, 3.91, 1.96, 0, 5.87, -3.91]
    :meantone => [10.26, -13.69, 3.42, 20.53, -3.42, 13.69, -10.26, 6.84, -17.11, 0, 17.11, -6.84]
    :own => @own_offsets
  }
}

fn to_float(number: Hundredths) -> F64 { F64(number.units) / 100.0 }

// Offsets count from the reference note's own, so that note always agrees with the fork.
pub fn Tuning.frequency(self, note: Note) -> F64 {
  offsets = @offsets()
  anchor = @reference.fork.note
  shift = to_float(offsets[notes.pitch_class(note)]) - to_float(offsets[notes.pitch_class(anchor)])
  cents = F64(note - anchor) * 100.0 + shift
  to_float(@reference.hertz) * (cents / 1200.0).exp2()
}

// The new fork gets the pitch that its note already has, so the piano stays where it was.
pub fn Tuning.change_fork(edit self, fork: Fork) {
  exact = @frequency(fork.note) * 100.0
  to_a_tenth = (exact / 10.0).round() * 10.0

  // The old pitch may itself have been rounded, as C4's 261.63 is from A4's 440. So a whole tenth
  // is chosen if it would have given that pitch.
  old_units = F64(@reference.hertz.units)
  is_as_good = (old_units * to_a_tenth / exact).round() == old_units
  units = if is_as_good { to_a_tenth } else { exact.round() }
  hertz = Hundredths.units(units.to_int_clamped(fork.lowest.units, fork.highest.units))
  @reference = Reference { fork, hertz }
}

// Makes the current temperament's offsets the tuner's own, so that she can adjust them.
pub fn Tuning.adopt_offsets(edit self) {
  @own_offsets = @offsets()
  @temperament = :own
}

// Writes 440.00 as "440", and 442.50 as "442.5".
pub fn without_zeros(number: Hundredths) -> Text {
  places = if number.units % 100 == 0 { 0 } else if number.units % 10 == 0 { 1 } else { 2 }
  to_float(number).to_fixed(places)
}

pub fn Tuning.summary(self) -> Text {
  note = notes.name(@reference.fork.note)
  "{note} = {without_zeros(@reference.hertz)} Hz · {@temperament.label}"
}
