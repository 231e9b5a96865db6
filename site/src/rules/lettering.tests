expect wrap("mute the outer strings", 100, 500) == ["mute the", "outer", "strings"]
expect wrap("  ", 100, 500) == []

test "wrapping loses no letter, and overruns no line" (text: Text) {
  lines = wrap(text, 100, 500)
  expect lines.all(line => width(line, 100) <= 500)
  expect lines.join("").replace(" ", "") == text.words().list().join("")
}
