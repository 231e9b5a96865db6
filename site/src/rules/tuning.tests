import ./notes { named }

test "equal temperament has the published frequencies" {
  shown = ["A0", "F3", "C4", "A4", "C8"].map(name => Tuning {}.frequency(named(name)).to_fixed(3))
  expect shown == ["27.500", "174.614", "261.626", "440.000", "4186.009"]
}

test "the reference note agrees with the fork, whatever its offset" (fork: Fork, offsets: Offsets) {
  reference = Reference { fork, hertz: fork.highest }
  tuning = Tuning { reference, temperament: :own, own_offsets: offsets }
  expect tuning.frequency(fork.note) == to_float(fork.highest)
}

expect Fork.all.map(fork => notes.name(fork.note)) == ["A4", "C5", "A3", "C4"]

test "changing the fork leaves the piano at its pitch" {
  var tuning = Tuning {}
  tuning.change_fork(:c5)
  expect tuning.summary() == "C5 = 523.25 Hz · Equal temperament"
  tuning.change_fork(:a3)
  expect tuning.summary() == "A3 = 220 Hz · Equal temperament"
}
