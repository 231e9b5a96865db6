import test_tabs { BrowserTab, css, open_tab }
import ./helpers {
  add_variant, change_stage, headings, key_flags, late_c4, on_strip, open_a_file, open_with,
  outline, play, press_for_step, real_lesson, rename_stage, save_as_file, shown_stage,
  stage_heading,
}
import ./rules/book { Book }

with test_tabs

test "a lesson is divided and named, and its stages outlast a reload, a copy and a file" {
  set_time_limit(180s)
  var whole = real_lesson()
  for _ in 0..2 { whole.join_to_previous(1) }
  whole.rename_stage(0, "")
  tab = open_with(Book { variants: [whole] })
  expect headings(tab) == [] and tab.texts(css(".standing .strip-title")) == ["Lesson"]
  rename_stage(tab, "White keys")
  expect shown_stage(tab) == "White keys"
  for (number, place, name) in [(13, "Stage 2 of 2", "Sharps"), (21, "Stage 3 of 3", "Closing")] {
    press_for_step(tab, number, "Start a stage here")
    expect shown_stage(tab) == place and tab.is_disabled("Start a stage here")
    rename_stage(tab, name)
  }

  saved = save_as_file(tab)
  for title in ["Lesson", "Lesson 2", "Lesson 3"] {
    match title {
      "Lesson" => tab.reload()
      "Lesson 2" => add_variant(tab, "Copy of this one")
      else => open_a_file(tab, saved)
    }

    expect tab.texts(css(".standing .strip-title")) == ["{title} · Stage 1 of 3 · White keys"]
    expect headings(tab)
      == ["Stage 1 of 3 · White keys", "Stage 2 of 3 · Sharps", "Stage 3 of 3 · Closing"]
    expect outline(tab)
      == "1 2 3 4 5 6 7 8 9 10 11 12 | 13 14 15 16 17 18 19 20 | 21 22 23 24 25 26 27"
    expect tab.texts(css("#flag-count")) == ["In order"]
  }
}

// The flags on the keys of each stage's strip. This leaves the last stage shown.
fn flags_by_stage(tab: BrowserTab) -> List<Text> {
  List.filled_by(headings(tab).size, at => {
    tab.click(stage_heading(at + 1))
    key_flags(tab, ".standing").join(", ")
  })
}

test "a stage that's moved takes its steps along, and is flagged for what it now lacks" {
  set_time_limit(180s)
  tab = open_with(Book { variants: [real_lesson()] })
  tab.click(stage_heading(3))
  change_stage(tab, "Move stage earlier")
  expect shown_stage(tab) == "Stage 2 of 3 · Closing"
  expect on_strip(tab, "step-number").join(" ") == "13 14 15 16 17 18 19"
  expect flags_by_stage(tab) == ["", "F♯3 14, G♯3 18, C♯4 17, D♯4 13", ""]
  for button in [stage_heading(1), "Undo"] { tab.click(button) }
  expect shown_stage(tab) == "Stage 2 of 3 · Sharps"
  expect flags_by_stage(tab) == ["", "", ""]
  tab.click(stage_heading(2))
  change_stage(tab, "Move stage later")
  expect shown_stage(tab) == "Stage 3 of 3 · Sharps"
}

test "joining keeps the earlier stage's name, and Undo brings back the later one with its own" {
  set_time_limit(120s)
  tab = open_with(Book { variants: [late_c4()] })
  expect flags_by_stage(tab) == ["C4 2", "C4 3+", ""]
  tab.click(stage_heading(2))
  change_stage(tab, "Join to the stage before")
  expect shown_stage(tab) == "Stage 1 of 2 · One"
  expect flags_by_stage(tab) == ["C4 2+", ""] and shown_stage(tab) == "Stage 2 of 2 · Three"
  tab.click("Undo")
  expect headings(tab)[1] == "Stage 2 of 3 · Two" and outline(tab) == "1 2 | 3 4 | 5"
}

test "a new stage is empty, last and in sight, and its name can be set and cleared" {
  set_time_limit(120s)
  tab = open_with(Book { variants: [real_lesson()] })
  tab.click("New stage")
  expect shown_stage(tab) == "Stage 4 of 4" and on_strip(tab, "subject") == []
  expect tab.bounding_box(css("#step-list")).overlaps(tab.bounding_box(stage_heading(4)))
  play(tab, "F4 F5")
  expect on_strip(tab, "step-number") == ["28"] and on_strip(tab, "flag") == []
  rename_stage(tab, "é".repeat(33))
  expect shown_stage(tab) == "Stage 4 of 4 · {"é".repeat(32)}"
  rename_stage(tab, " ")
  expect shown_stage(tab) == "Stage 4 of 4"
}

test "an only stage can't be moved or joined" {
  tab = open_tab("/")
  tab.click("This stage")
  for choice in ["Move stage earlier", "Move stage later", "Join to the stage before"] {
    expect tab.is_disabled(choice)
  }
}
