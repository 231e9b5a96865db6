import ./beats { Partials }
import ./sequence { Pair }
import ./tuning { Tuning }

test "every interval makes a sound, and none is loud enough to clip" (pair: Pair) {
  loudness = of(beats.between(Tuning {}, pair.from, pair.to)).sum(tone => tone.loudness)
  expect 0.0 < loudness < 1.0
}

test "the swell falls silent once for each beat" {
  beat = Beat { partials: Partials { lower: 3, upper: 2 }, of_lower: 660.0, of_upper: 658.0 }
  expect swell(beat, 1.0, 4)
    .starts_with("M 0 0.5 L 0 0.00 L 1 0.50 L 2 0.00 L 3 0.50 L 4 0.00 L 4 1.00")
}
