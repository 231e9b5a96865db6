import ./notes { named }
import ./tuning { Reference }

fn label(tuning: Tuning, a: Str, b: Str) -> Text { between(tuning, named(a), named(b)).label() }

test "equal temperament beats as the tuners' tables say" {
  equal = Tuning {}
  expect label(equal, "F3", "G♯3") == "9.4 narrow"
  expect label(equal, "F3", "A3") == "6.9 wide"
  expect label(equal, "F3", "A♯3") == "0.8 wide"
  expect label(equal, "F3", "C4") == "0.6 narrow"
  expect label(equal, "F3", "C♯4") == "11.0 narrow"
  expect label(equal, "F3", "D4") == "7.9 wide"
  expect label(equal, "F3", "F4") == "pure"
}

test "a third, its tenth and its seventeenth beat alike" {
  expect label(Tuning {}, "F3", each("A3", "A4", "A5")) == "6.9 wide"
}

test "rates follow the pitch" {
  baroque = Tuning { reference: Reference { fork: :a4, hertz: 415 } }
  expect label(baroque, "F3", "A3") == "6.5 wide"
}

// The lower notes of the pure intervals of this size, in the octave from C3.
fn pure_from(tuning: Tuning, semitones: Int) -> Text {
  octave = List.filled_by(12, place => named("C3") + place)
  pure = octave.filter(note => between(tuning, note, note + semitones).tempering() == :pure)
  pure.map(note => notes.letters[notes.pitch_class(note)]).join(" ")
}

test "each historical temperament has the pure intervals that define it" {
  expect pure_from(Tuning { temperament: :werckmeister }, 7) == "C♯ D♯ E F F♯ G♯ A A♯"
  expect pure_from(Tuning { temperament: :vallotti }, 7) == "C♯ D♯ F♯ G♯ A♯ B"
  expect pure_from(Tuning { temperament: :meantone }, 4) == "C D D♯ E F G A A♯"
}

test "the order of the two notes doesn't matter" (a: Note, b: Note) {
  expect between(Tuning {}, a, b) == between(Tuning {}, b, a)
}

test "no lower pair of partials is nearer than the shared pair" {
  note = each(2..89)
  beat = between(Tuning {}, 1, note)
  (low, high) = (Tuning {}.frequency(1), Tuning {}.frequency(note))
  expect (beat.of_upper / beat.of_lower).log2().abs() * 1200.0 < 60.0
  for lower in 1..=beat.partials.lower {
    for upper in 1..=beat.partials.upper {
      (of_lower, of_upper) = (low * F64(lower), high * F64(upper))

      // Partials that are a semitone apart are two pitches, however few hertz lie between them.
      is_shared = (of_upper / of_lower).log2().abs() * 1200.0 < 99.0
      if is_shared { expect (of_upper - of_lower).abs() >= beat.rate() }
    }
  }
}

expect [7, 12, 16, 17, 24, 31].map(size => interval_name(20, 20 + size))
  == ["fifth", "octave", "major tenth", "octave + fourth", "2 octaves", "2 octaves + fifth"]
