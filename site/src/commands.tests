import random
import test_tabs { BrowserTab, css, open_tab, role }
import ./helpers {
  enter_in, on_strip, open_empty, piano_key, play, press_for_step, shown_stage, step_row,
}

with test_tabs

test "a step is added, heard, deleted and brought back without a mouse" {
  tab = open_empty()
  tab.press("c")
  tab.press_in(piano_key("A4"), "enter")
  for _ in 0..4 { tab.press("left") }
  tab.press("enter")
  tab.press("l")
  expect tab.is_visible("Stop")
  tab.press("delete")
  expect on_strip(tab, "subject") == []
  tab.press("ctrl+z")
  tab.press("n")
  expect tab.texts(css(".inspector h3")) == ["1. Check A4 with F4"]
}

test "Delete spares the step while its wording is typed, or while it's out of sight" {
  tab = open_empty()
  play(tab, "A4 A3")
  tab.press_in("Your wording", "delete")
  tab.click(role(:tab, "Print"))
  tab.press("delete")
  tab.click(role(:tab, "Design"))
  expect on_strip(tab, "subject") == ["A4 → A3"]
}

test "P and N go round the sequence and show each step's stage, which is nothing to undo" {
  set_time_limit(120s)
  tab = open_tab("/")
  press_for_step(tab, 12, "Start a stage here")
  tab.press("escape")
  for (key, selected, stage) in [
    ("p", "17. Check A♯3 with F4", 2),
    ("n", "1. Reminder at A4", 1),
    ("p", "17. Check A♯3 with F4", 2),
  ] {
    tab.press(key)
    expect tab.texts(css(".inspector h3")) == [selected]
    expect shown_stage(tab) == "Stage {stage} of 2"
  }

  tab.click("Undo")
  expect tab.count(css(".stage")) == 1 and tab.is_disabled("Undo")
}

test "the help lists the shortcuts" {
  tab = open_empty()
  tab.click("Help")
  expect tab.has_text(role(:dialog), "Listen to the step")
}

fn step_count(tab: BrowserTab) -> Int { tab.count(css(".step")) }

fn add_reminder(tab: BrowserTab) {
  tab.click("Reminder")
  play(tab, "C4")
}

test "Ctrl+Z takes back a new reminder, and not the width that was entered before it" {
  set_time_limit(120s)
  tab = open_tab("/")
  enter_in(tab, "Measured width", "1232")
  play(tab, "A4 E4 A4 D4 C4 G4")
  add_reminder(tab)
  tab.press("ctrl+z")
  expect step_count(tab) == 20 and tab.value("Measured width") == "1232"
  tab.press("ctrl+shift+z")
  expect step_count(tab) == 21
  for _ in 0..4 { tab.press("ctrl+z") }
  expect step_count(tab) == 17
  tab.click(role(:tab, "Print"))
  expect tab.has_text(css("#print-summary"), "for a keyboard that measures 1232 mm")
}

test "Ctrl+Z takes back her wording and then the step before it, and leaves the pitch" {
  set_time_limit(120s)
  tab = open_tab("/")
  enter_in(tab, "Pitch in hertz", "415")
  play(tab, "A4 E4")
  tab.click(step_row(2))
  was = tab.value("Your wording")
  tab.type("Your wording", "slow")
  tab.press("ctrl+z")
  expect tab.value("Your wording") == was and step_count(tab) == 18
  tab.press("ctrl+z")
  tab.click(step_row(9))
  expect step_count(tab) == 17 and tab.value("Pitch in hertz") == "415"
  expect on_strip(tab, "headline")[8] == "6.5 wide"
}

test "Ctrl+Z takes back a new reminder, and leaves her own offset" {
  tab = open_tab("/")
  tab.type(css("#temperament"), "My own offsets")
  enter_in(tab, "Offset of C", "6")
  add_reminder(tab)
  tab.press("ctrl+z")
  expect step_count(tab) == 17 and tab.value("Offset of C") == "6"
}

test "Ctrl+Z first drops a number that isn't entered yet" {
  tab = open_tab("/")
  enter_in(tab, "Measured width", "1232")
  play(tab, "A4 E4")
  tab.type("Pitch in hertz", "41")
  tab.press("ctrl+z")
  expect tab.value("Pitch in hertz") == "440" and step_count(tab) == 18
  tab.press("ctrl+z")
  expect step_count(tab) == 17 and tab.value("Measured width") == "1232"
  tab.click(step_row(1))
  expect not tab.screen().contains("wasn’t used")
}

test "a number that Ctrl+Z took back can be entered again, without leaving its field" {
  set_time_limit(120s)
  tab = open_empty()
  for hertz in ["415", "430"] { enter_in(tab, "Pitch in hertz", hertz) }
  for key in ["1", "ctrl+z", "ctrl+z"] { tab.press(key) }
  expect tab.value("Pitch in hertz") == "415"
  tab.type("Pitch in hertz", "430")
  tab.press(each("enter", "tab"))
  expect tab.has_text(css(".standing .strip-tuning"), "A4 = 430 Hz")
}

const number_fields: List<Text> = ["Measured width", "Pitch in hertz", "Offset of C"]

// What the fields and the sequence show, and what has been saved.
fn look(tab: BrowserTab) -> List<Text> {
  wording: List<Text> = if tab.is_visible("Your wording") {
    [tab.value("Your wording")]
  } else {
    []
  }

  number_fields.map(field => tab.value(field))
    + wording
    + tab.texts(css(".step"))
    + [tab.stored(:unsent, "tuning-strips") else ""]
}

type Move = number | draft | step | reminder | wording | undo | redo

test "wherever the cursor is, the keys do what the buttons do in another browser" {
  set_time_limit(240s)
  (keys, buttons) = (open_empty(), open_tab("/", browser: "other"))
  buttons.store(:local, "tuning-strips", keys.stored(:local, "tuning-strips"))
  for tab in [keys, buttons] {
    tab.type(css("#temperament"), "My own offsets")
    play(tab, "A4 A3")
  }

  var dice = random.new(each(1..=3))
  var moves: List<Move> = Move.all[..] + Move.all + [:undo, :undo, :redo]
  dice.shuffle(edit moves)
  for turn, move in moves {
    at = dice.below(number_fields.size)
    (field, number) = (number_fields[at], "{[1200, 400, 1][at] + turn}")
    if move is :undo | :redo {
      in_wording = keys.is_visible("Your wording") and dice.below(2) == 0
      keys.press_in(
        if in_wording { "Your wording" } else { field },
        if move == :undo { "ctrl+z" } else { "ctrl+shift+z" },
      )
      button = if move == :undo { "Undo" } else { "Redo" }
      if buttons.is_enabled(button) { buttons.click(button) }
    } else if move == :draft {
      // Ctrl+Z drops what isn't entered, and does no more. Ctrl+Shift+Z enters it, as a click
      // would.
      keys.type(field, number)
      is_dropped = dice.below(2) == 0
      keys.press(if is_dropped { "ctrl+z" } else { "ctrl+shift+z" })
      if not is_dropped { enter_in(buttons, field, number) }
    } else {
      for tab in [keys, buttons] {
        tab.focus("Tune")
        match move {
          :number => enter_in(tab, field, number)
          :wording if tab.is_visible("Your wording") => tab.type("Your wording", "{turn}")
          :reminder => add_reminder(tab)
          else => {
            tab.click("Tune")
            play(tab, "A3 D4")
          }
        }
      }
    }

    expect (move, look(keys)) == (move, look(buttons))
  }
}
