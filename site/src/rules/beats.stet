// How fast two ideal strings beat. An ideal string's partials are whole multiples of its frequency.
import ./notes { Note }
import ./tuning { Tuning }

// The partial of the lower note, and that of the upper one, which all but coincide.
pub data Partials { lower: Int, upper: Int }

table Interval  | label: Str      | lower: Int | upper: Int {
  unison        | "unison"        | 1          | 1
  minor_second  | "minor second"  | 16         | 15
  major_second  | "major second"  | 9          | 8
  minor_third   | "minor third"   | 6          | 5
  major_third   | "major third"   | 5          | 4
  fourth        | "fourth"        | 4          | 3
  tritone       | "tritone"       | 7          | 5
  fifth         | "fifth"         | 3          | 2
  minor_sixth   | "minor sixth"   | 8          | 5
  major_sixth   | "major sixth"   | 5          | 3
  minor_seventh | "minor seventh" | 7          | 4
  major_seventh | "major seventh" | 15         | 8
}

// The lowest pair of partials that two notes share. It depends only on the interval, so a wolf
// fifth is still heard at 3:2. Within an octave it's the pair that tuners name.
pub fn shared_partials(a: Note, b: Note) -> Partials {
  semitones = (a - b).abs()
  simple = Interval.all.get(semitones) else return nearest_partials((F64(semitones) / 12.0).exp2())
  Partials { lower: simple.lower, upper: simple.upper }
}

// Partials that are further apart than this are heard as two pitches.
const beating_cents = 60.0

// This just takes in the minor seventh, whose 7:4 is the loosest of the pairs that tuners name.
const close_cents = 32.0

// Climbs the upper note's partials until one is close to one of the lower note's, and gives the
// pair that beat most slowly on the way.
fn nearest_partials(ratio: F64) -> Partials {
  var nearest = Partials { lower: 1, upper: 1 }, least_gap = F64.infinity(), upper = 1
  loop {
    exact = ratio * F64(upper)
    gap = (exact - exact.round()).abs()
    cents = (exact / exact.round()).log2().abs() * 1200.0
    if cents < beating_cents and gap < least_gap {
      (nearest, least_gap) = (Partials { lower: exact.round().to_int_clamped(), upper }, gap)
    }

    if cents < close_cents { return nearest }
    upper += 1
  }
}

pub fn interval_name(a: Note, b: Note) -> Text {
  semitones = (a - b).abs()
  simple = Interval.all[semitones % 12]
  octaves: Text = if semitones < 24 { "octave" } else { "{semitones / 12} octaves" }
  match semitones {
    0..=11 => simple.label
    15 => "minor tenth"
    16 => "major tenth"
    19 => "twelfth"
    28 => "major seventeenth"
    else => if simple == :unison { octaves } else { "{octaves} + {simple.label}" }
  }
}

// How an interval differs from a pure one.
pub type Tempering = narrow | pure | wide

// The frequencies of the two partials that beat against each other.
pub data Beat { partials: Partials, of_lower: F64, of_upper: F64 }

pub fn between(tuning: Tuning, a: Note, b: Note) -> Beat {
  spec low = if a < b { a } else { b }
  spec high = if a < b { b } else { a }
  claim result.partials == shared_partials(a, b)
  claim identical(result.of_lower, tuning.frequency(low) * F64(result.partials.lower))
  claim identical(result.of_upper, tuning.frequency(high) * F64(result.partials.upper))

  partials = shared_partials(a, b)
  Beat {
    partials,
    of_lower: tuning.frequency(min(a, b)) * F64(partials.lower),
    of_upper: tuning.frequency(max(a, b)) * F64(partials.upper),
  }
}

// In beats a second.
pub fn Beat.rate(self) -> F64 { (@of_upper - @of_lower).abs() }

// A rate that would print as 0.0 is pure, since the notes die away before one beat is over.
pub fn Beat.tempering(self) -> Tempering {
  if @rate() < 0.05 { :pure } else if @of_upper > @of_lower { :wide } else { :narrow }
}

// Such as "6.9 wide" or "pure".
pub fn Beat.label(self) -> Text {
  if @tempering() == :pure { "pure" } else { "{@rate().to_fixed(1)} {@tempering().name}" }
}
