import test_tabs { BrowserTab, css, open_tab, role }
import ../helpers {
  add_variant, in_stages, key_numbers, late_c4, on_strip, open_empty, open_with, outline, play,
  press_for_step, shown_stage, stage_heading, step_row,
}
import ../rules/book { Book }

with test_tabs

// Each flag with its step's number, once the list and the strip have been seen to agree.
fn flags(tab: BrowserTab) -> List<Text> {
  numbers = tab.texts(css(".step:has(.flag) .ordinal"))
  words = tab.texts(css(".step .flag"))
  expect tab.texts(css(".standing .label:has(.flag) .step-number")) == numbers
  expect on_strip(tab, "flag") == words
  List.filled_by(numbers.size, at => "{numbers[at]}: {words[at]}")
}

test "flags follow reordering, deleting, undo and redo" {
  tab = open_empty()
  play(tab, "A4 A3 A3 D4 D4 G3")
  expect flags(tab) == [] and tab.texts(css("#flag-count")) == ["In order"]
  tab.click("Move earlier")
  expect flags(tab) == ["2: D4 isn’t set yet"]
  press_for_step(tab, 1, "Delete step")
  expect flags(tab) == ["1: D4 isn’t set yet", "2: A3 isn’t set yet"]
  expect tab.texts(css("#flag-count")) == ["2 flagged"]
  tab.click("Undo")
  expect flags(tab) == ["2: D4 isn’t set yet"]
  tab.click("Undo")
  expect flags(tab) == []
  tab.click("Redo")
  tab.click("1 flagged")
  expect tab.texts(css(".inspector h3")) == ["2. Tune G3 from D4"]
  tab.click("Move later")
  expect flags(tab) == []
  tab.click("Swap its notes")
  expect flags(tab) == ["3: G3 isn’t set yet"]
}

test "dragging a row renumbers the steps, and flags what it leaves stranded" {
  tab = open_empty()
  play(tab, "A4 A3 A3 D4 D4 G3")
  tab.hover(css(".step-list li:first-child button:not(.step)"))
  tab.pointer_down()
  tab.point_at(css("#step-list"), 20.0, 60.0)
  tab.point_at(css("#step-list"), 20.0, 110.0)
  tab.pointer_up()
  expect tab.texts(css(".step .subject")) == ["A3 → D4", "D4 → G3", "A4 → A3"]
  expect tab.texts(css(".step .headline")) == ["1.0 wide", "0.7 narrow", "pure"]
  expect flags(tab) == ["1: A3 isn’t set yet"]
}

test "wording stays with its own step, and is undone all at once" {
  tab = open_empty()
  play(tab, "A4 A3 A3 D4")
  tab.type("Your wording", "Slow roll")
  tab.click("Previous step")
  expect tab.value("Your wording") == ""
  tab.type("Your wording", "Dead still")
  expect on_strip(tab, "wording") == ["Dead still", "Slow roll"]
  tab.click("Undo")
  expect on_strip(tab, "wording") == ["Slow roll"] and tab.value("Your wording") == ""
}

test "a new reminder is ready to be written" {
  tab = open_empty()
  tab.click("Reminder")
  play(tab, "C4")
  expect tab.is_focused("Your wording")
}

test "a label selects its step, and lights its keys" {
  tab = open_tab("/")
  tab.click(css(`.standing .label[data-step="9"]`))
  expect tab.texts(css(".inspector h3")) == ["9. Check F3 with A3"]
  expect tab.texts(css(".key.in-step")) == ["F3", "A3"]
}

test "undoing new wording brings back the wording that she'd left by Escape" {
  tab = open_empty()
  play(tab, "A4 A3")
  tab.type("Your wording", "Still")
  tab.press("escape")
  tab.click(step_row(1))
  tab.type("Your wording", "Oops")
  tab.click("Undo")
  expect on_strip(tab, "wording") == ["Still"]
}

test "each visit to the wording is its own step to undo, however it ends and wherever the next is" {
  set_time_limit(180s)
  (way_out, next) = (each("escape", "tab", "shift+tab"), each("Lesson", "Lesson 2"))
  tab = open_empty()
  play(tab, "A4 A3")
  add_variant(tab, "Copy of this one")
  for (name, words) in [("Lesson", "1st"), (next, "2nd")] {
    tab.click(role(:tab, name))
    tab.click(css(".standing .label"))
    tab.type("Your wording", words)
    tab.press(way_out)
  }

  tab.click("Undo")
  tab.click(role(:tab, "Compare"))
  expect tab.texts(css(".strip-card .wording")) == ["1st"]
}

test "a new step ends the stage that's shown, and is moved over a stage's edge by itself" {
  set_time_limit(120s)
  tab = open_with(Book { variants: [late_c4()] })
  expect tab.has_text(css("#prompt"), "Step 3.")
  play(tab, "A3 C4")
  expect outline(tab) == "1 2 3 | 4 5 | 6" and tab.texts(css(".step:has(.flag) .ordinal")) == ["2"]
  for at, number in ["C4 3", "C4 (3)", "C4 6"] {
    tab.click(stage_heading(at + 1))
    expect key_numbers(tab, ".standing").has(number)
  }

  press_for_step(tab, 3, "Move later")
  expect outline(tab) == "1 2 | 3 4 5 | 6"
  expect on_strip(tab, "subject") == ["A3 → C4", "C4 → F3", "C4 → E4"]
  tab.click("Move later")
  expect on_strip(tab, "subject") == ["C4 → F3", "A3 → C4", "C4 → E4"]
  expect tab.texts(css(".step:has(.flag) .ordinal")) == ["2", "3"]
  for _ in 0..2 { tab.click("Move earlier") }
  expect on_strip(tab, "subject") == ["A4 → A3", "C4 → G4", "A3 → C4"]
}

test "the only step can be moved through empty stages, which stay" {
  tab = open_with(Book { variants: [in_stages([("", ""), ("", "A4>A3"), ("", "")])] })
  press_for_step(tab, 1, "Move earlier")
  expect outline(tab) == "1 |  | " and tab.is_disabled("Move earlier")
  for _ in 0..2 { tab.click("Move later") }
  expect outline(tab) == " |  | 1" and tab.is_disabled("Move later")
  tab.click("Delete step")
  expect outline(tab) == " |  | " and shown_stage(tab) == "Stage 3 of 3"
}

test "a step is dragged into any stage, even an empty one" {
  set_time_limit(120s)
  (stage, wanted) = each((1, "1 | 2 |  | 3"), (3, " | 1 | 2 | 3"), (4, " | 1 |  | 2 3"))
  made = in_stages([("", ""), ("", "A4>A3 A3>D4"), ("", ""), ("", "D4>G3")])
  tab = open_with(Book { variants: [made] })
  tab.hover(css("li:has([data-step='1']) button:not(.step)"))
  tab.pointer_down()
  for x in [30.0, 25.0, 20.0] { tab.point_at(css(".stage[data-stage='{stage}'] ul"), x, 5.0) }
  tab.pointer_up()
  expect outline(tab) == wanted
  expect shown_stage(tab) == "Stage {stage} of 4" and on_strip(tab, "subject")[0] == "A4 → A3"
}

test "the piano scrolls to the stage that's chosen, and on to a step that's far from its middle" {
  tab = open_with(Book {
    variants: [in_stages([("", "A4>A3"), ("", "A1>A0"), ("", "A0>A1 A6>A7")])],
  })

  piano = tab.bounding_box(css("#piano"))
  for (button, number) in [(stage_heading(2), 2), (step_row(4), 4)] {
    tab.click(button)
    expect piano.overlaps(tab.bounding_box(css(".standing .label[data-step='{number}']")))
  }
}
