import test_tabs { css, role }
import ../helpers { open_empty, play }

with test_tabs

test "variants are compared interval by interval, each with its own tuning" {
  tab = open_empty()
  play(tab, "A4 A3 A3 F3")
  tab.click(role(:tab, "Compare"))
  tab.click("Copy this variant")
  tab.type(css("#temperament"), "Vallotti")
  play(tab, "E4 A3 F3 A3")
  tab.click(role(:tab, "Compare"))
  expect tab.texts(css(".tally")) == ["2 steps", "4 steps", "1 flagged"]
  expect tab.texts(css("thead th")) == ["Interval", "Lesson", "Lesson 2"]
  expect tab.texts(css("tr:has(.rate)")) == [
    "F3 – A3, major third 6.9 wide step 2 3.0 wide steps 2, 4",
    "A3 – E4, fifth 0.7 narrow not used 1.5 narrow step 3",
    "A3 – A4, octave pure step 1 pure step 1",
  ]
  tab.click("Edit Lesson")
  expect tab.count(css(".step")) == 2
}

test "an empty variant has nothing to compare" {
  tab = open_empty()
  tab.click(role(:tab, "Compare"))
  expect tab.is_visible("No variant has an interval yet.")
}
