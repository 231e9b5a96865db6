import ./notes { named }
import ./tuning { Fork, Hundredths, Offsets, Reference, Temperament }

fn label(tuning: Tuning, a: Str, b: Str) -> Text { between(tuning, named(a), named(b)).label() }

test "equal temperament beats as the tuners' tables say" {
  equal = Tuning {}
  expect label(equal, "F3", "G♯3") == "9.4 narrow"
  expect label(equal, "F3", "A3") == "6.9 wide"
  expect label(equal, "F3", "A♯3") == "0.8 wide"
  expect label(equal, "F3", "C4") == "0.6 narrow"
  expect label(equal, "F3", "C♯4") == "11.0 narrow"
  expect label(equal, "F3", "D4") == "7.9 wide"
  expect label(equal, "F3", "F4") == "pure"
}

// The pairs of partials for twelve intervals above a note, from the narrowest.
fn partials_above(note: Note, narrowest: Int) -> Text {
  pairs = List.filled_by(12, at => shared_partials(note, note + narrowest + at))
  pairs.map(pair => "{pair.lower}:{pair.upper}").join(" ")
}

test "each interval up to two octaves is heard at its usual partials, anywhere on the keyboard" {
  for note in 1..=88 - 12 {
    expect partials_above(note, 1) == "16:15 9:8 6:5 5:4 4:3 7:5 3:2 8:5 5:3 7:4 15:8 2:1"
  }

  for note in 1..=88 - 24 {
    expect partials_above(note, 13) == "15:7 9:4 12:5 5:2 8:3 14:5 3:1 16:5 10:3 7:2 15:4 4:1"
  }
}

// These were worked out from A3's 220 Hz. For instance, G4 is 391.995, and 4 × that − 7 × 220
// is 28.
test "the intervals that tuners' tables leave out" {
  expect ["A♯3", "B3", "D♯4", "G4", "G♯4"].map(note => label(Tuning {}, "A3", note))
    == ["23.8 narrow", "4.5 narrow", "15.6 wide", "28.0 wide", "22.4 wide"]
}

test "a third, its tenth and its seventeenth beat alike" {
  expect label(Tuning {}, "F3", each("A3", "A4", "A5")) == "6.9 wide"
}

test "rates follow the pitch" {
  baroque = Tuning { reference: Reference { fork: :a4, hertz: 415 } }
  expect label(baroque, "F3", "A3") == "6.5 wide"
}

// The lower notes of the pure intervals of this size, in the octave from C3.
fn pure_from(tuning: Tuning, semitones: Int) -> Text {
  octave = List.filled_by(12, place => named("C3") + place)
  pure = octave.filter(note => between(tuning, note, note + semitones).tempering() == :pure)
  pure.map(note => notes.letters[notes.pitch_class(note)]).join(" ")
}

test "each historical temperament has the pure intervals that define it" {
  expect pure_from(Tuning { temperament: :werckmeister }, 7) == "C♯ D♯ E F F♯ G♯ A A♯"
  expect pure_from(Tuning { temperament: :vallotti }, 7) == "C♯ D♯ F♯ G♯ A♯ B"
  expect pure_from(Tuning { temperament: :meantone }, 4) == "C D D♯ E F G A A♯"
}

test "a historical temperament's pure intervals are still pure at the top of the keyboard" {
  meantone = Tuning { temperament: :meantone }
  for (low, high) in [("G7", "B7"), ("B6", "G7"), ("E7", "C8")] {
    expect label(meantone, low, high) == "pure"
  }

  expect label(meantone, "C4", "G4") == "2.4 narrow"
  expect label(meantone, "G♯3", "D♯4") == "12.8 wide"
  expect label(Tuning { temperament: :vallotti }, "F♯7", "G♯7") == "pure"
}

test "the order of the two notes doesn't matter" (a: Note, b: Note) {
  expect between(Tuning {}, a, b) == between(Tuning {}, b, a)
}

test "no lower pair of partials is nearer than the shared pair" {
  note = each(2..89)
  beat = between(Tuning {}, 1, note)
  (low, high) = (Tuning {}.frequency(1), Tuning {}.frequency(note))
  expect (beat.of_upper / beat.of_lower).log2().abs() * 1200.0 < 60.0
  for lower in 1..=beat.partials.lower {
    for upper in 1..=beat.partials.upper {
      (of_lower, of_upper) = (low * F64(lower), high * F64(upper))

      // Partials that are a semitone apart are two pitches, however few hertz lie between them.
      is_shared = (of_upper / of_lower).log2().abs() * 1200.0 < 99.0
      if is_shared { expect (of_upper - of_lower).abs() >= beat.rate() }
    }
  }
}

test "an interval wider than an octave skips no lower pair that's as close as 7:4 is" {
  for semitones in 12..88 {
    ratio = (F64(semitones) / 12.0).exp2()
    for upper in 1..shared_partials(1, 1 + semitones).upper {
      exact = ratio * F64(upper)
      expect (exact / exact.round()).log2().abs() * 1200.0 > 31.2
    }
  }
}

// A plain model of a note's frequency, which walks there from the fork a key at a time.
fn walked_to(note: Note, reference: Reference, offsets: Offsets) -> F64 {
  var hertz = F64(reference.hertz.units) / 100.0
  for below in min(note, reference.fork.note)..max(note, reference.fork.note) {
    // The offsets start at C, and key 4 is a C.
    stretch = offsets[(below - 3).floor_mod(12)].units - offsets[(below - 4).floor_mod(12)].units
    ratio = (F64(10_000 + stretch) / 120_000.0).exp2()
    hertz = if note > reference.fork.note { hertz * ratio } else { hertz / ratio }
  }

  hertz
}

fn pitch_of(fork: Fork, above_lowest: u16) -> Reference {
  range = fork.highest.units - fork.lowest.units + 1
  Reference { fork, hertz: Hundredths.units(fork.lowest.units + above_lowest % range) }
}

test "any interval's label agrees with a plain model, at any pitch and with any offsets" (
  note: Note,
  fork: Fork,
  above_lowest: u16,
  offsets: Offsets,
) {
  reference = pitch_of(fork, above_lowest)
  own = Tuning { reference, temperament: :own, own_offsets: offsets }
  for other in 1..=88 {
    partials = shared_partials(note, other)
    wide_by = walked_to(max(note, other), reference, offsets) * F64(partials.upper)
      - walked_to(min(note, other), reference, offsets) * F64(partials.lower)
    (rate, word) = between(own, note, other).label().cut(' ')
    if rate == "pure" {
      expect wide_by.abs() < 0.050_001
    } else {
      expect rate.to_float() is some(shown)
        and shown > 0.0
        and shown.is_near(wide_by.abs(), 0.050_001)
      expect word == if wide_by > 0.0 { "wide" } else { "narrow" }
    }
  }
}

// The ratio of each fifth up from D♯, as far as the one to G♯.
fn defining_fifths(temperament: Temperament) -> List<F64> {
  (comma, shares, narrowed) = match temperament {
    :werckmeister => (531_441.0 / 524_288.0, 4.0, "C G D B")
    :vallotti => (531_441.0 / 524_288.0, 6.0, "F C G D A E")
    :meantone => (81.0 / 80.0, 4.0, "D♯ A♯ F C G D A E B F♯ C♯")
    :equal | :own => panic("this isn't a historical temperament")
  }

  "D♯ A♯ F C G D A E B F♯ C♯".words().list().map(letter => {
    if narrowed.words().list().has(letter) { 1.5 / comma.pow(1.0 / shares) } else { 1.5 }
  })
}

// A note's frequency, where that of D♯1 is 1, by those fifths and pure octaves. It uses no cents.
fn tuned_by_fifths(fifths: [F64], note: Note) -> F64 {
  var reached: Int = named("D♯1"), ratio = 1.0
  for fifth in fifths {
    if (note - reached) % 12 == 0 { break }
    reached += 7
    ratio *= fifth
  }

  ratio * F64((note - reached) / 12).exp2()
}

test "any interval of a historical temperament has the rate that its fifths give, at any pitch" (
  note: Note,
  fork: Fork,
  above_lowest: u16,
) {
  reference = pitch_of(fork, above_lowest)
  for temperament in [Temperament.werckmeister, :vallotti, :meantone] {
    fifths = defining_fifths(temperament)
    scale = F64(reference.hertz.units) / 100.0 / tuned_by_fifths(fifths, fork.note)
    for other in 1..=88 {
      beat = between(Tuning { reference, temperament }, note, other)
      wide_by = tuned_by_fifths(fifths, max(note, other)) * F64(beat.partials.upper)
        - tuned_by_fifths(fifths, min(note, other)) * F64(beat.partials.lower)
      expect (beat.of_upper - beat.of_lower).is_near(wide_by * scale, 0.000_001)
    }
  }
}

expect [7, 12, 16, 17, 24, 31].map(size => interval_name(20, 20 + size))
  == ["fifth", "octave", "major tenth", "octave + fourth", "2 octaves", "2 octaves + fifth"]
