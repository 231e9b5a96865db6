import test_tabs { BrowserTab, css, open_tab, role }
import ./helpers { enter_in, on_strip, open_empty, piano_key, play, step_row }

with test_tabs

test "a step is added, heard, deleted and brought back without a mouse" {
  tab = open_empty()
  tab.press("c")
  tab.press_in(piano_key("A4"), "enter")
  for _ in 0..4 { tab.press("left") }
  tab.press("enter")
  tab.press("l")
  expect tab.is_visible("Stop")
  tab.press("delete")
  expect on_strip(tab, "subject") == []
  tab.press("ctrl+z")
  tab.press("n")
  expect tab.texts(css(".inspector h3")) == ["1. Check A4 with F4"]
}

test "Delete spares the step while its wording is typed, or while it's out of sight" {
  tab = open_empty()
  play(tab, "A4 A3")
  tab.press_in("Your wording", "delete")
  tab.click(role(:tab, "Print"))
  tab.press("delete")
  tab.click(role(:tab, "Design"))
  expect on_strip(tab, "subject") == ["A4 → A3"]
}

test "the help lists the shortcuts" {
  tab = open_empty()
  tab.click("Help")
  expect tab.has_text(role(:dialog), "Listen to the step")
}

fn step_count(tab: BrowserTab) -> Int { tab.count(css(".step")) }

fn add_reminder(tab: BrowserTab) {
  tab.click("Reminder")
  play(tab, "C4")
}

test "Ctrl+Z takes back a new reminder, and not the width that was entered before it" {
  set_time_limit(120s)
  tab = open_tab("/")
  enter_in(tab, "Measured width", "1232")
  play(tab, "A4 E4 A4 D4 C4 G4")
  add_reminder(tab)
  tab.press("ctrl+z")
  expect step_count(tab) == 20 and tab.value("Measured width") == "1232"
  tab.press("ctrl+shift+z")
  expect step_count(tab) == 21
  for _ in 0..4 { tab.press("ctrl+z") }
  expect step_count(tab) == 17
  tab.click(role(:tab, "Print"))
  expect tab.has_text(css("#print-summary"), "for a keyboard that measures 1232 mm")
}

test "Ctrl+Z takes back her wording and then the step before it, and leaves the pitch" {
  set_time_limit(120s)
  tab = open_tab("/")
  enter_in(tab, "Pitch in hertz", "415")
  play(tab, "A4 E4")
  tab.click(step_row(2))
  was = tab.value("Your wording")
  tab.type("Your wording", "slow")
  tab.press("ctrl+z")
  expect tab.value("Your wording") == was and step_count(tab) == 18
  tab.press("ctrl+z")
  tab.click(step_row(9))
  expect step_count(tab) == 17 and tab.value("Pitch in hertz") == "415"
  expect on_strip(tab, "headline")[8] == "6.5 wide"
}

test "Ctrl+Z takes back a new reminder, and leaves her own offset" {
  tab = open_tab("/")
  tab.type(css("#temperament"), "My own offsets")
  enter_in(tab, "Offset of C", "6")
  add_reminder(tab)
  tab.press("ctrl+z")
  expect step_count(tab) == 17 and tab.value("Offset of C") == "6"
}

test "Ctrl+Z first drops a number that isn't entered yet" {
  tab = open_tab("/")
  enter_in(tab, "Measured width", "1232")
  play(tab, "A4 E4")
  tab.type("Pitch in hertz", "41")
  tab.press("ctrl+z")
  expect tab.value("Pitch in hertz") == "440" and step_count(tab) == 18
  tab.press("ctrl+z")
  expect step_count(tab) == 17 and tab.value("Measured width") == "1232"
  tab.click(step_row(1))
  expect not tab.screen().contains("wasn’t used")
}
