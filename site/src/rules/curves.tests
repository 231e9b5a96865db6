import ./keyboard { Keyboard }
import ./layout
import ./sequence { Pair, Pin }
import ./variant { Variant }

// A box around an arc doesn't show that both of its feet come down.
test "both feet of an arc are on their marks, wherever its label is" (pair: Pair, pin: Pin?) {
  var made = Variant("Test")
  made.pin(made.append(:tune(pair)), pin)
  path = arc(layout.lay_out(made, Keyboard {})[0].figures[0])
  expect path.starts_with("M {F64(Keyboard {}.mark(pair.from)) / 1000.0} 97 ")
  expect path.ends_with(" {F64(Keyboard {}.mark(pair.to)) / 1000.0} 97")
}
