// What "Test note" does to a lesson's flags, on the strip, in the sequence and in print.
import test_tabs { BrowserTab, css, role }
import ../helpers {
  enter_in, in_one_stage, in_stages, is_inside, key_flags, key_numbers, lesson_on_f3, mark,
  marked_keys, on_strip, open_with, play, press_for_step, shown_stage, step_row,
}
import ../rules/book { Book }
import ../rules/notes

with test_tabs

// Each "flag" or "remark" after its step's number, such as "2 test note F3". The sequence, the
// editor's strip, the sheets and the printed list have to agree.
fn said(tab: BrowserTab, part: Str) -> Text {
  found = tab.texts(css(".step:has(.{part}) :is(.ordinal, .{part})"))
  on_labels = ".label:has(.{part}) :is(.step-number, .{part})"
  expect tab.texts(css(".standing {on_labels}")) == found
  tab.set_printing(true)
  expect Set.of(tab.texts(css(".leaf {on_labels}"))) == Set.of(found)
  expect tab.texts(css(".listed:has(.{part}) :is(.ordinal, .{part})")) == found
  tab.set_printing(false)
  found.chunks(2).map(pair => pair.join(" ")).join(", ")
}

const three_flags = "2 F3 isn’t set yet, 3 F3 isn’t set yet, 5 F3 isn’t set yet"
const three_remarks = "2 test note F3, 3 test note F3, 5 test note F3"

test "marking F3 turns its checks' flags into remarks, and changes no number or rate" {
  set_time_limit(120s)
  tab = open_with(Book { variants: [lesson_on_f3()], lists_steps: true })
  expect said(tab, "flag") == three_flags and key_flags(tab, ".standing") == ["F3 2+"]
  mark(tab, "F3")
  expect said(tab, "flag") == "" and said(tab, "remark") == three_remarks
  expect key_flags(tab, ".standing") == [] and tab.texts(css("#flag-count")) == ["In order"]
  expect on_strip(tab, "headline")
    == ["pure", "6.9 wide", "6.9 wide", "1.0 wide", "7.9 wide", "6.9 wide", "6.9 wide"]
  expect key_numbers(tab, ".standing") == ["F3 6", "A3 1", "D4 4", "A4 FORK"]
  tab.click("Undo")
  expect marked_keys(tab) == [] and said(tab, "flag") == three_flags and said(tab, "remark") == ""
  tab.click(role(:tab, "Print"))
  expect tab.count(css(".alert")) == 1
  tab.click("Redo")
  expect tab.count(css(".alert, .flag, .key-flag")) == 0
}

test "Compare shows the remarks, counts no flags, and keeps its table" {
  set_time_limit(120s)
  tab = open_with(Book { variants: [lesson_on_f3()], lists_steps: true })
  tab.click(role(:tab, "Compare"))
  rates = tab.texts(css("td"))
  expect rates.size > 0 and tab.has_text(css(".strip-card"), "3 flagged")
  tab.click(role(:tab, "Design"))
  mark(tab, "F3")
  tab.click(role(:tab, "Compare"))
  expect tab.texts(css("td")) == rates and not tab.has_text(css(".strip-card"), "flagged")
  expect tab.count(css(".strip-card .remark")) == 3
}

test "a remark goes once the note is tuned, and comes back if that step is deleted" {
  set_time_limit(120s)
  tab = open_with(Book { variants: [lesson_on_f3()], lists_steps: true })
  mark(tab, "F3")
  press_for_step(tab, 6, "Move earlier")
  expect on_strip(tab, "subject")[5] == "check F3 – D4"
  expect said(tab, "remark") == "2 test note F3, 3 test note F3"
  tab.click("Undo")
  tab.click("Delete step")
  expect said(tab, "remark") == "{three_remarks}, 6 test note F3"
}

test "a mark is for one octave, and a check on two test notes names the first that's untuned" {
  set_time_limit(120s)
  tab = open_with(Book { variants: [lesson_on_f3()], lists_steps: true })
  mark(tab, "F2")
  expect said(tab, "flag") == three_flags
  play(tab, "F3")
  tab.click("Check")
  play(tab, "F3 F2")
  expect on_strip(tab, "headline")[7] == "pure"
  expect said(tab, "remark") == "{three_remarks}, 8 test note F2"
  for _ in 0..7 { tab.click("Move earlier") }
  expect said(tab, "remark") == "1 test note F3, 3 test note F3, 4 test note F3, 6 test note F3"
}

test "a check that lacks an ordinary note too is flagged for that one, with no remark" {
  set_time_limit(120s)
  tab = open_with(Book { variants: [in_one_stage("F3-C4 C4-F3")], lists_steps: true })
  mark(tab, "F3")
  expect said(tab, "flag") == "1 C4 isn’t set yet, 2 C4 isn’t set yet" and said(tab, "remark") == ""
  expect key_flags(tab, ".standing") == ["C4 1+"]
}

test "a step that tunes from an untuned test note is still flagged, and only it is counted" {
  set_time_limit(120s)
  tab = open_with(Book { variants: [in_one_stage("F3-A4 F3>C4")], lists_steps: true })
  mark(tab, "F3")
  expect said(tab, "flag") == "2 F3 isn’t set yet" and said(tab, "remark") == "1 test note F3"
  expect key_flags(tab, ".standing") == ["F3 2"] and tab.texts(css("#flag-count")) == ["1 flagged"]
  tab.click(role(:tab, "Print"))
  expect tab.texts(css(".alert")) == ["A note isn’t set yet in step 2. Flags are printed too."]
}

test "a check on that test note is still spared, after the step that's flagged for it" {
  set_time_limit(120s)
  tab = open_with(Book { variants: [in_one_stage("F3>C4 F3-A4")], lists_steps: true })
  mark(tab, "F3")
  expect said(tab, "flag") == "1 F3 isn’t set yet" and said(tab, "remark") == "2 test note F3"
}

test "every screen counts a later stage's flags and not a remark, and the count leads to the first" {
  set_time_limit(120s)
  var lesson = in_stages([("", "A4>A3 F3-A3"), ("", "A3>D4 C4>G4 F3>C4")])
  lesson.toggle_test_note(notes.named("F3"))
  tab = open_with(Book { variants: [lesson] })
  expect tab.texts(css(".step:has(.remark) :is(.ordinal, .remark)")) == ["2", "test note F3"]
  tab.click("2 flagged")
  expect tab.texts(css(".inspector h3")) == ["4. Tune G4 from C4"]
  expect shown_stage(tab) == "Stage 2 of 2"
  tab.click(role(:tab, "Compare"))
  expect tab.texts(css(".tally")) == ["5 steps", "2 flagged"]
  tab.click(role(:tab, "Print"))
  expect tab.texts(css(".alert")) == ["A note isn’t set yet in steps 4, 5. Flags are printed too."]
}

test "the fork's note gets no remark, whichever fork is chosen" {
  set_time_limit(120s)
  tab = open_with(Book { variants: [in_one_stage("A4-C5")], lists_steps: true })
  mark(tab, "A4 C5")
  expect said(tab, "remark") == "1 test note C5"
  tab.type("Fork’s note", "C5")
  expect said(tab, "remark") == "1 test note A4"
}

test "remarks are printed in every stage, below the wording and clear of it" {
  set_time_limit(120s)
  tab = open_with(Book { variants: [lesson_on_f3()], lists_steps: true })
  mark(tab, "F3")
  for number in [4, 7] { press_for_step(tab, number, "Start a stage here") }
  tab.click(step_row(5))
  tab.paste("Your wording", "A little faster than the third")
  enter_in(tab, "Pitch in hertz", "415")
  tab.set_printing(true)
  expect tab.texts(css(".leaf .label:has(.remark) :is(.step-number, .headline, .remark)")).join(" ")
    == "2 6.5 wide test note F3 3 6.5 wide test note F3 5 7.5 wide test note F3"
  expect tab.texts(css(".listed:has(.remark) :is(.strong, .remark)")).join(" ")
    == "2 6.5 wide test note F3 3 6.5 wide test note F3 5 7.5 wide test note F3"
  for step in [".leaf .label[data-step='5']", ".listed[data-step='5']"] {
    expect tab.texts(css("{step} .wording")).join(" ") == "A little faster than the third"
    remark = tab.bounding_box(css("{step} .remark"))
    expect tab.bounding_boxes(css("{step} .wording")).all(line => line.y + line.height <= remark.y)
  }

  plate = tab.bounding_box(css(".leaf .label[data-step='5'] .plate"))
  expect tab.bounding_boxes(css(".leaf .label[data-step='5'] text"))
    .all(box => is_inside(box, plate))
}
