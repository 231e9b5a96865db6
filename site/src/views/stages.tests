import test_tabs { BrowserTab, css, open_tab, role }
import ../helpers {
  add_variant, change_stage, enter_in, in_stages, key_flags, late_c4, on_strip, open_a_file,
  open_with, outline, play, press_for_step, real_lesson, rename_stage, save_as_file, shown_stage,
  stage_heading, step_row,
}
import ../rules/book { Book }

with test_tabs

fn headings(tab: BrowserTab) -> List<Text> { tab.texts(css(".stage-heading")) }

test "a lesson is divided and named, and its stages outlast a reload, a copy and a file" {
  set_time_limit(180s)
  var whole = real_lesson()
  for _ in 0..2 { whole.join_to_previous(1) }
  whole.rename_stage(0, "")
  tab = open_with(Book { variants: [whole] })
  expect headings(tab) == [] and tab.texts(css(".standing .strip-title")) == ["Lesson"]
  rename_stage(tab, "White keys")
  expect shown_stage(tab) == "White keys"
  for (number, place, name) in [(13, "Stage 2 of 2", "Sharps"), (21, "Stage 3 of 3", "Closing")] {
    press_for_step(tab, number, "Start a stage here")
    expect shown_stage(tab) == place and tab.is_disabled("Start a stage here")
    rename_stage(tab, name)
  }

  saved = save_as_file(tab)
  for title in ["Lesson", "Lesson 2", "Lesson 3"] {
    match title {
      "Lesson" => tab.reload()
      "Lesson 2" => add_variant(tab, "Copy of this one")
      else => open_a_file(tab, saved)
    }

    expect tab.texts(css(".standing .strip-title")) == ["{title} · Stage 1 of 3 · White keys"]
    expect headings(tab)
      == ["Stage 1 of 3 · White keys", "Stage 2 of 3 · Sharps", "Stage 3 of 3 · Closing"]
    expect outline(tab)
      == "1 2 3 4 5 6 7 8 9 10 11 12 | 13 14 15 16 17 18 19 20 | 21 22 23 24 25 26 27"
    expect tab.texts(css("#flag-count")) == ["In order"]
  }
}

// The flags on the keys of each stage's strip. This leaves the last stage shown.
fn flags_by_stage(tab: BrowserTab) -> List<Text> {
  List.filled_by(headings(tab).size, at => {
    tab.click(stage_heading(at + 1))
    key_flags(tab, ".standing").join(", ")
  })
}

test "a stage that's moved takes its steps along, and is flagged for what it now lacks" {
  set_time_limit(180s)
  tab = open_with(Book { variants: [real_lesson()] })
  tab.click(stage_heading(3))
  change_stage(tab, "Move stage earlier")
  expect shown_stage(tab) == "Stage 2 of 3 · Closing"
  expect on_strip(tab, "step-number").join(" ") == "13 14 15 16 17 18 19"
  expect flags_by_stage(tab) == ["", "F♯3 14, G♯3 18, C♯4 17, D♯4 13", ""]
  for button in [stage_heading(1), "Undo"] { tab.click(button) }
  expect shown_stage(tab) == "Stage 2 of 3 · Sharps"
  expect flags_by_stage(tab) == ["", "", ""]
  tab.click(stage_heading(2))
  change_stage(tab, "Move stage later")
  expect shown_stage(tab) == "Stage 3 of 3 · Sharps"
}

test "joining keeps the earlier stage's name, and Undo brings back the later one with its own" {
  set_time_limit(120s)
  tab = open_with(Book { variants: [late_c4()] })
  expect flags_by_stage(tab) == ["C4 2", "C4 3+", ""]
  tab.click(stage_heading(2))
  change_stage(tab, "Join to the stage before")
  expect shown_stage(tab) == "Stage 1 of 2 · One"
  expect flags_by_stage(tab) == ["C4 2+", ""] and shown_stage(tab) == "Stage 2 of 2 · Three"
  tab.click("Undo")
  expect headings(tab)[1] == "Stage 2 of 3 · Two" and outline(tab) == "1 2 | 3 4 | 5"
}

test "a new stage is empty, last and in sight, and its name can be set and cleared" {
  set_time_limit(120s)
  tab = open_with(Book { variants: [real_lesson()] })
  tab.click("New stage")
  expect shown_stage(tab) == "Stage 4 of 4" and on_strip(tab, "subject") == []
  expect tab.bounding_box(css("#step-list")).overlaps(tab.bounding_box(stage_heading(4)))
  play(tab, "F4 F5")
  expect on_strip(tab, "step-number") == ["28"] and on_strip(tab, "flag") == []
  rename_stage(tab, "é".repeat(33))
  expect shown_stage(tab) == "Stage 4 of 4 · {"é".repeat(32)}"
  rename_stage(tab, " ")
  expect shown_stage(tab) == "Stage 4 of 4"
}

test "an only stage can't be moved or joined" {
  tab = open_tab("/")
  tab.click("This stage")
  for choice in ["Move stage earlier", "Move stage later", "Join to the stage before"] {
    expect tab.is_disabled(choice)
  }
}

test "each tab keeps to its own stage, while another moves it, and leaves it when it's joined" {
  set_time_limit(180s)
  (first, second) = (open_with(Book { variants: [late_c4()] }), open_tab("/"))
  for tab in [first, second] { tab.click(stage_heading(3)) }
  change_stage(second, "Move stage earlier")
  second.click(stage_heading(1))
  play(first, "C4 C5")
  play(second, "A3 D4")
  expect outline(first) == "1 2 3 | 4 5 | 6 7" and shown_stage(first) == "Stage 2 of 3 · Three"

  first.click(step_row(7))
  expect not second.is_disabled("Undo")
  change_stage(first, "Rename stage…")
  first.type("Name", "Late")
  second.click(stage_heading(3))
  change_stage(second, "Join to the stage before")
  first.click("Rename")
  expect headings(second) == ["Stage 1 of 2 · One", "Stage 2 of 2 · Three"]
  first.press("delete")
  expect outline(second) == "1 2 3 | 4 5 6 7"
}

// Each edit is made with the second of four stages shown. The numbers are those of the stages that
// Undo and Redo then show, if the first is shown before they're pressed.
table Edit   | undone: Int | redone: Int {
  add_step   | 2           | 2
  reword     | 2           | 2
  drag_label | 2           | 2
  delete     | 2           | 2
  move_step  | 2           | 2
  divide     | 2           | 3
  add        | 4           | 5
  rename     | 2           | 2
  move       | 2           | 2
  join_empty | 3           | 2
  join_last  | 4           | 3
}

fn make_edit(tab: BrowserTab, kind: Edit) {
  for button in [stage_heading(2), step_row(3)] { tab.click(button) }
  match kind {
    :add_step => play(tab, "A4 E4")
    :reword => tab.paste("Your wording", "Slowly")
    :drag_label => tab.press_in(css(".standing .label[data-step='3']"), "up")
    :delete => tab.click("Delete step")
    :move_step => tab.click("Move later")
    :divide => tab.click("Start a stage here")
    :add => tab.click("New stage")
    :rename => rename_stage(tab, "X")
    :move => change_stage(tab, "Move stage later")
    :join_empty | :join_last => {
      tab.click(stage_heading(kind.undone))
      change_stage(tab, "Join to the stage before")
    }
  }
}

test "each change is one Undo, and Undo and Redo show a stage that they change" {
  set_time_limit(240s)
  made = in_stages([("", "A4>A3"), ("", "A3>D4 D4>G3"), ("", ""), ("", "G3>C4")])
  tab = open_with(Book { variants: [made] })
  for kind in Edit.all {
    make_edit(tab, kind)
    for (button, number) in [("Undo", kind.undone), ("Redo", kind.redone), ("Undo", kind.undone)] {
      tab.click(stage_heading(1))
      tab.click(button)
      expect (kind, shown_stage(tab).first_chars(7)) == (kind, "Stage {number}")
    }

    expect tab.is_disabled("Undo") and outline(tab) == "1 | 2 3 |  | 4"
  }
}

test "Undo follows the selected step back to its stage, and finds a stage in another variant" {
  set_time_limit(120s)
  tab = open_with(Book { variants: [late_c4()] })
  add_variant(tab, "Copy of this one")
  for button in [step_row(5), "Move earlier", "Undo"] { tab.click(button) }
  expect shown_stage(tab) == "Stage 3 of 3 · Three" and tab.is_visible("5. Tune C4 from A3")
  for button in ["Delete step", role(:tab, "Lesson"), "Undo"] { tab.click(button) }
  expect tab.texts(css(".standing .strip-title")) == ["Lesson 2 · Stage 3 of 3 · Three"]
}

test "Undo and Redo of a keyboard or print setting leave the same variant and stage shown" {
  set_time_limit(180s)
  tab = open_with(Book { variants: [late_c4()] })
  add_variant(tab, "Copy of this one")
  enter_in(tab, "Measured width", "1200")
  tab.type("Unit", "inches")
  tab.type("Measured across", "A0 to A7 (85 keys)")
  for button in [role(:tab, "Print"), "Cover the whole keyboard"] { tab.click(button) }
  tab.type("Paper", "A3")
  for button in [role(:tab, "Lesson"), "Undo"] { tab.click(button) }
  expect tab.count(css(".paper-a4")) == 15
  for button in [role(:tab, "Design"), stage_heading(2)] { tab.click(button) }
  for (button, times, width) in [("Undo", 4, "1225"), ("Redo", 5, "47.2441")] {
    for _ in 0..times {
      tab.click(button)
      expect tab.texts(css(".standing .strip-title")) == ["Lesson · Stage 2 of 3 · Two"]
    }

    expect tab.value("Measured width") == width
  }
}

test "the stage that's chosen for printing stays so if Undo moves it, but not if it goes" {
  set_time_limit(120s)
  tab = open_with(Book { paper: :a3, variants: [late_c4()] })
  press_for_step(tab, 4, "Start a stage here")
  change_stage(tab, "Move stage later")
  tab.click(role(:tab, "Print"))
  tab.type("Stages", "Stage 4 of 4")
  tab.click("Undo")
  expect tab.texts(css(".leaf :is(.strip-stage, .subject)")) == ["Stage 3 of 4", "C4 → E4"]
  expect tab.value("Stages") == "2"
  tab.click("Undo")
  expect tab.count(css(".leaf")) == 3 and tab.value("Stages") == "all"
}
