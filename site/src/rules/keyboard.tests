import ./notes { named }

// Each white key of this keyboard is 24.5 mm wide.
const wide = Keyboard { width: 1274 * mm }

test "marks are at the middles of the keys' tails" {
  // Middle C has 23 white keys below it, and its tail is 14.7 mm wide.
  expect wide.mark(named("C4")) == 563_500 + 7350

  // D and G♯ are at the middles of their groups.
  expect wide.mark(named("D4")) == 600_250
  expect wide.mark(named("G♯4")) == 686_000

  // The top key has no black neighbor, so its tail is as wide as its front.
  expect wide.mark(named("C8")) == 1_274_000 - 12_250
}

test "the white keys' fronts are even, and follow each other" {
  var edge = 0
  for note in 1..=88 {
    if notes.is_black(note) { continue }
    expect wide.front(note) == (edge, edge + 24_500)
    edge += 24_500
  }
}

test "85 keys of the same size have the same marks, apart from the top one" {
  short = Keyboard { width: 1225 * mm, compass: :to_a7 }
  for note in 1..85 { expect short.mark(note) == wide.mark(note) }

  // This A7 has no black key above it, so its tail is 17.5 mm wide and not 14.
  expect short.mark(named("A7")) == 1_225_000 - 8750
}
