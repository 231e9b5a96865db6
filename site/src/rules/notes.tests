expect [1, 3, 4, 40, 41, 49, 88].map(note => name(note))
  == ["A0", "B0", "C1", "C4", "C♯4", "A4", "C8"]

test "a note is found by its name, and is black if that has a sharp" (note: Note) {
  expect named(name(note)) == note
  expect is_black(note) == name(note).contains("♯")
}
