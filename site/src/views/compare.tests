import test_tabs { css, role }
import ../helpers { key_flags, key_numbers, late_c4, open_empty, open_with, play, real_lesson }
import ../rules/book { Book }

with test_tabs

test "variants are compared interval by interval, each with its own tuning" {
  tab = open_empty()
  play(tab, "A4 A3 A3 F3")
  tab.click(role(:tab, "Compare"))
  tab.click("Copy this variant")
  tab.type(css("#temperament"), "Vallotti")
  play(tab, "E4 A3 F3 A3")
  tab.click(role(:tab, "Compare"))
  expect tab.texts(css(".tally")) == ["2 steps", "4 steps", "1 flagged"]
  expect tab.texts(css("thead th")) == ["Interval", "Lesson", "Lesson 2"]
  expect tab.texts(css("tr:has(.rate)")) == [
    "F3 – A3, major third 6.9 wide step 2 3.0 wide steps 2, 4",
    "A3 – E4, fifth 0.7 narrow not used 1.5 narrow step 3",
    "A3 – A4, octave pure step 1 pure step 1",
  ]
  tab.click("Edit Lesson")
  expect tab.count(css(".step")) == 2
}

test "an empty variant has nothing to compare" {
  tab = open_empty()
  tab.click(role(:tab, "Compare"))
  expect tab.is_visible("No variant has an interval yet.")
}

test "each variant's strips are shown in order, with their own steps, flags and numbers" {
  var named = real_lesson()
  for _ in 0..2 { named.join_to_previous(1) }
  tab = open_with(Book { variants: [late_c4(), named] })
  tab.click(role(:tab, "Compare"))
  expect tab.texts(css(".strip-card .strip-title")) == [
    "Lesson · Stage 1 of 3 · One",
    "Lesson · Stage 2 of 3 · Two",
    "Lesson · Stage 3 of 3 · Three",
    "Lesson · White keys",
  ]
  expect tab.texts(css(".tally")) == ["5 steps", "3 flagged", "27 steps"]
  strips = List.filled_by(3, at => ".strip-card:first-child [data-stage='{at + 1}']")
  expect strips.map(it => tab.texts(css("{it} .step-number")).join(" ")) == ["1 2", "3 4", "5"]
  expect strips.map(it => key_flags(tab, it).join(", ")) == ["C4 2", "C4 3+", ""]
  expect strips.map(it => key_numbers(tab, it).join(", ")) == [
    "A3 1, G4 2, A4 FORK",
    "F3 3, A3 (1), E4 4, G4 (2), A4 FORK",
    "F3 (3), A3 (1), C4 5, E4 (4), G4 (2), A4 FORK",
  ]
}
