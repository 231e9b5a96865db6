import test_tabs { css, role }
import ./helpers { on_strip, open_empty, piano_key, play }

with test_tabs

test "a step is added, heard, deleted and brought back without a mouse" {
  tab = open_empty()
  tab.press("c")
  tab.press_in(piano_key("A4"), "enter")
  for _ in 0..4 { tab.press("left") }
  tab.press("enter")
  tab.press("l")
  expect tab.is_visible("Stop")
  tab.press("delete")
  expect on_strip(tab, "subject") == []
  tab.press("ctrl+z")
  tab.press("n")
  expect tab.texts(css(".inspector h3")) == ["1. Check A4 with F4"]
}

test "Delete spares the step while its wording is typed, or while it's out of sight" {
  tab = open_empty()
  play(tab, "A4 A3")
  tab.press_in("Your wording", "delete")
  tab.click(role(:tab, "Print"))
  tab.press("delete")
  tab.click(role(:tab, "Design"))
  expect on_strip(tab, "subject") == ["A4 → A3"]
}

test "the help lists the shortcuts" {
  tab = open_empty()
  tab.click("Help")
  expect tab.has_text(role(:dialog), "Listen to the step")
}
