// Marking test notes on the keys.
import test_tabs { TestFile, css, open_tab, role }
import ../helpers {
  add_variant, key_flags, lesson_on_f3, mark, marked_keys, on_strip, open_a_file, open_empty,
  open_with, piano_key, play, press_for_step, save_as_file, shown_stage, step_row,
}
import ../rules/book { Book }
import ../rules/notes

with test_tabs

test "each click marks or unmarks one key, is one Undo, and adds no step" {
  set_time_limit(120s)
  tab = open_empty()
  play(tab, "A4")
  mark(tab, "F3 C♯4 F2 F3")
  expect marked_keys(tab) == ["F2", "C♯4"] and on_strip(tab, "subject") == []
  expect tab.texts(css("#prompt")) == ["Click a key to mark it as a test note, or to unmark it."]
  for left in ["F2 F3 C♯4", "F3 C♯4", "F3", ""] {
    tab.click("Undo")
    expect marked_keys(tab).join(" ") == left
  }

  expect tab.is_disabled("Undo")
}

test "a key is marked without a mouse, and shows and says so with every tool" {
  set_time_limit(120s)
  tab = open_empty()
  tab.press("m")
  tab.press_in(piano_key("F3"), "enter")
  for tool in ["Tune", "Check", "Reminder", "Test note"] {
    tab.click(tool)
    expect marked_keys(tab) == ["F3"] and tab.is_visible(css(".test-badge"))
    expect tab.attribute(piano_key("F3"), "aria-label") == "F3, test note"
  }
}

test "a badge is on its own key and under no other, at any zoom" {
  set_time_limit(120s)
  tab = open_empty()
  names: List<Text> = ["A0", "E3", "F3", "F♯3", "G3", "C8"]
  mark(tab, names.join(" "))
  tab.click("Zoom in")
  for zoom in 0..4 {
    if zoom > 0 { tab.click("Zoom out") }
    blacks = tab.bounding_boxes(css(".key.black"))
    for name in names {
      key = tab.bounding_box(piano_key(name))
      badge = tab.bounding_box(css("#key-{notes.named(name)} .test-badge"))
      expect badge.width > 7.0 and key.x <= badge.x and badge.x + badge.width <= key.x + key.width
      expect blacks.count(black => black.overlaps(badge)) == if name == "F♯3" { 1 } else { 0 }
    }
  }
}

test "a test note serves every stage, and marking it or undoing that shows no other" {
  set_time_limit(120s)
  tab = open_with(Book { variants: [lesson_on_f3()] })
  press_for_step(tab, 4, "Start a stage here")
  mark(tab, "F3")
  expect tab.count(css(".flag")) == 0 and shown_stage(tab) == "Stage 2 of 2"
  tab.click("Undo")
  expect key_flags(tab, ".standing") == ["F3 5"] and shown_stage(tab) == "Stage 2 of 2"
  expect tab.attribute(step_row(4), "aria-pressed") == "true"
}

test "marks outlast a reload, a copy and a file, and each variant has its own" {
  set_time_limit(120s)
  tab = open_with(Book { variants: [lesson_on_f3()] })
  mark(tab, "F3")
  tab.reload()
  add_variant(tab, "Copy of this one")
  open_a_file(tab, save_as_file(tab))
  for name in ["Lesson", "Lesson 2 2", "Lesson 2"] {
    tab.click(role(:tab, name))
    expect marked_keys(tab) == ["F3"]
  }

  mark(tab, "F3")
  expect marked_keys(tab) == [] and on_strip(tab, "flag").size == 3
  for name in ["Lesson", "Lesson 2 2"] {
    tab.click(role(:tab, name))
    expect marked_keys(tab) == ["F3"] and on_strip(tab, "flag") == []
  }

  tab.click("Undo")
  expect tab.texts(css(".variant-bar [aria-selected=true]")) == ["Lesson 2"]
  expect marked_keys(tab) == ["F3"]

  older = `{"name":"Old","steps":[{"id":1,"action":{"check":{"from":33,"to":49}}}]}`
  open_a_file(tab, TestFile { name: "old.json", body: older.bytes })
  expect marked_keys(tab) == [] and on_strip(tab, "flag") == ["F3 isn’t set yet"]
}

test "two tabs mark keys of the same variant, and lose none" {
  set_time_limit(120s)
  first = open_empty()
  second = open_tab("/")
  mark(first, "F3")
  mark(second, "F2")
  play(first, "C♯4")
  play(second, "F3")
  expect marked_keys(first) == ["F2", "C♯4"] and marked_keys(second) == ["F2", "C♯4"]
}
