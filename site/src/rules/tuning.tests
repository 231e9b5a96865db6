import ./notes { named }

test "equal temperament has the published frequencies" {
  shown = ["A0", "F3", "C4", "A4", "C8"].map(name => Tuning {}.frequency(named(name)).to_fixed(3))
  expect shown == ["27.500", "174.614", "261.626", "440.000", "4186.009"]
}

// In cents, how much narrower than pure the fifth above a note is.
fn narrowing(temperament: Temperament, letter: Str) -> F64 {
  (tuning, note) = (Tuning { temperament }, named("{letter}3"))
  (1.5 * tuning.frequency(note) / tuning.frequency(note + 7)).log2() * 1200.0
}

test "each historical temperament narrows its fifths by the share of a comma that defines it" {
  pythagorean = (531_441.0 / 524_288.0).log2() * 1200.0
  syntonic = (81.0 / 80.0).log2() * 1200.0
  for letter in "C G D B".words() {
    expect narrowing(:werckmeister, letter).is_near(pythagorean / 4.0, 0.01)
  }

  for letter in "F C G D A E".words() {
    expect narrowing(:vallotti, letter).is_near(pythagorean / 6.0, 0.01)
  }

  for letter in "D♯ A♯ F C G D A E B F♯ C♯".words() {
    expect narrowing(:meantone, letter).is_near(syntonic / 4.0, 0.01)
  }
}

test "each temperament's offsets are shown as they're published, to 0.01 cent" {
  expect Tuning {}.rounded_offsets() == no_offsets
  expect Tuning { temperament: :werckmeister }.rounded_offsets()
    == [11.73, 1.96, 3.91, 5.87, 1.96, 9.78, 0, 7.82, 3.91, 0, 7.82, 3.91]
  expect Tuning { temperament: :vallotti }.rounded_offsets()
    == [5.87, 0, 1.96, 3.91, -1.96, 7.82, -1.96, 3.91, 1.96, 0, 5.87, -3.91]
  expect Tuning { temperament: :meantone }.rounded_offsets()
    == [10.26, -13.69, 3.42, 20.53, -3.42, 13.69, -10.26, 6.84, -17.11, 0, 17.11, -6.84]
}

test "her own offsets are shown just as she typed them" (own_offsets: Offsets) {
  expect Tuning { temperament: :own, own_offsets }.rounded_offsets() == own_offsets
}

test "the reference note agrees with the fork, whatever its offset" (fork: Fork, offsets: Offsets) {
  reference = Reference { fork, hertz: fork.highest }
  tuning = Tuning { reference, temperament: :own, own_offsets: offsets }
  expect tuning.frequency(fork.note) == to_float(fork.highest)
}

expect Fork.all.map(fork => notes.name(fork.note)) == ["A4", "C5", "A3", "C4"]

test "changing the fork leaves the piano at its pitch" {
  var tuning = Tuning {}
  tuning.change_fork(:c5)
  expect tuning.summary() == "C5 = 523.25 Hz · Equal temperament"
  tuning.change_fork(:a3)
  expect tuning.summary() == "A3 = 220 Hz · Equal temperament"
}

test "trying a C fork and going back to A leaves A at 440" {
  var tuning = Tuning {}
  tuning.change_fork(:c4)
  expect tuning.summary() == "C4 = 261.63 Hz · Equal temperament"
  tuning.change_fork(:a4)
  expect tuning.summary() == "A4 = 440 Hz · Equal temperament"
}

// A fork's pitch is given to a tenth of a hertz at most.
test "any fork's pitch comes back after another fork has been tried" (
  home: Fork,
  tried: Fork,
  tenths: u16,
  temperament: Temperament,
  own_offsets: Offsets,
) {
  units = home.lowest.units + Int(tenths) * 10 % (home.highest.units - home.lowest.units)
  reference = Reference { fork: home, hertz: Hundredths.units(units) }
  before = Tuning { reference, temperament, own_offsets }
  wanted = before.frequency(tried.note)
  var tuning = copy before
  tuning.change_fork(tried)

  // Beyond the pitches that the other fork may have, it takes the nearest.
  allowed = wanted.clamp(to_float(tried.lowest), to_float(tried.highest))
  expect tuning.frequency(tried.note).is_near(allowed, 0.015)
  tuning.change_fork(home)
  if allowed == wanted { expect tuning == before }
}
