import ./sequence { Pair }

test "moving a step ahead of its source flags it" {
  var made = Variant("Test")
  octave = made.insert(0, :tune(Pair { from: 49, to: 37 }))
  fourth = made.insert(1, :tune(Pair { from: 37, to: 42 }))
  made.move(fourth, 0)
  expect made.flags() == [some(37), none]
  made.move(octave, 0)
  expect made.flags() == [none, none]
  made.remove(octave)
  expect made.flags() == [some(37)]
}

test "a variant reads back as it was saved" (made: Variant) {
  expect json.try_decode<Variant>(json.encode(made)) == made
}

test "saved steps that share an id are refused" {
  text = `{"name":"x","steps":[{"id":1,"action":{"remind":4}},{"id":2,"action":{"remind":5}}]}`
  expect json.try_decode<Variant>(text) is not none
  expect json.try_decode<Variant>(text.replace(`"id":2`, `"id":1`)) is none
}
