// What many tests share: ways to work the page, ways to read it, and lessons to begin from.
import json
import test_tabs { BoundingBox, BrowserTab, TestFile, css, open_blank_tab, role }
import ./rules/book { Book }
import ./rules/notes
import ./rules/sequence { Action, Pair, Wording }
import ./rules/variant { Name, StageName, Variant }

// Working the page.

// Where a test begins: on the Design screen, on the Print screen, or under the print styles.
pub type Place = design | preview | paper

pub fn open_with(book: Book, at: Place = :design) -> BrowserTab {
  tab = open_blank_tab()
  tab.store(:local, "tuning-strips", json.encode(book))
  tab.visit("/")
  if at == :preview { tab.click(role(:tab, "Print")) }
  if at == :paper { tab.set_printing(true) }
  tab
}

pub fn open_empty() -> BrowserTab { open_with(Book { variants: [Variant("Lesson")] }) }

pub fn piano_key(name: Str) -> Text { css("#key-{notes.named(name)}") }

pub fn step_row(number: Int) -> Text { css(".step[data-step='{number}']") }

pub fn stage_heading(number: Int) -> Text { css(".stage[data-stage='{number}'] .stage-heading") }

// Clicks each of some keys, such as "A4 A3".
pub fn play(tab: BrowserTab, names: Str) {
  for name in names.words() { tab.click(piano_key(name)) }
}

// Clicks some keys with "Test note".
pub fn mark(tab: BrowserTab, names: Str) {
  tab.click("Test note")
  play(tab, names)
}

pub fn enter_in(tab: BrowserTab, field: Str, text: Str) {
  tab.type(field, text)
  tab.press("enter")
}

// Selects a step, unless it's selected already, and presses one of its buttons.
pub fn press_for_step(tab: BrowserTab, number: Int, button: Str) {
  if tab.attribute(step_row(number), "aria-pressed") != "true" { tab.click(step_row(number)) }
  tab.click(button)
}

pub fn change_stage(tab: BrowserTab, choice: Str) {
  tab.click("This stage")
  tab.click(role(:menuitem, choice))
}

pub fn rename_stage(tab: BrowserTab, name: Str) {
  change_stage(tab, "Rename stage…")
  enter_in(tab, "Name", name)
}

pub fn add_variant(tab: BrowserTab, choice: Str) {
  tab.click("New variant")
  tab.click(role(:menuitem, choice))
}

pub fn change_variant(tab: BrowserTab, choice: Str) {
  tab.click("This variant")
  tab.click(role(:menuitem, choice))
}

pub fn save_as_file(tab: BrowserTab) -> TestFile {
  change_variant(tab, "Save as a file")
  tab.downloads().last() else panic("no file was saved")
}

pub fn open_a_file(tab: BrowserTab, file: TestFile) {
  tab.add_file(file.name, "application/json", file.body)
  tab.type("Open a file", file.name)
}

// Reading it.

// One part of every label on the editor's strip, such as its "headline".
pub fn on_strip(tab: BrowserTab, part: Str) -> List<Text> {
  tab.texts(css(".standing .label .{part}"))
}

// What some part of the sheets says, under the print styles.
pub fn printed(tab: BrowserTab, selector: Str) -> List<Text> {
  tab.set_printing(true)
  words = tab.texts(css(".leaf {selector}"))
  tab.set_printing(false)
  words
}

// What the editor's strip says of its stage, such as "Stage 2 of 3 · Sharps".
pub fn shown_stage(tab: BrowserTab) -> Text { tab.texts(css(".standing .strip-stage")).join("") }

pub fn headings(tab: BrowserTab) -> List<Text> { tab.texts(css(".stage-heading")) }

// The numbers under each of the list's headings, such as "1 2 | 3".
pub fn outline(tab: BrowserTab) -> Text {
  List
    .filled_by(
      tab.count(css(".stage")),
      at => tab.texts(css(".stage[data-stage='{at + 1}'] .ordinal")).join(" "),
    )
    .join(" | ")
}

pub fn variant_names(tab: BrowserTab) -> List<Text> { tab.texts(css(".variant-bar [role=tab]")) }

// The keys that have a test note's badge, from the bass up.
pub fn marked_keys(tab: BrowserTab) -> List<Text> { tab.texts(css(".key:has(.test-badge)")) }

// The flags on the keys of some drawings of a strip, from the bass up, such as "C4 2+".
pub fn key_flags(tab: BrowserTab, drawing: Str) -> List<Text> {
  names = tab.texts(css("{drawing} .key-mark:has(.key-flag) > text:not(.set-by)"))
  flags = tab.texts(css("{drawing} .key-flag"))
  List.filled_by(flags.size, at => "{names[at]} {flags[at]}")
}

// The numbers under the keys' names, from the bass up, such as "C4 5". One that has no disc is from
// an earlier stage, and is given as "C4 (5)".
pub fn key_numbers(tab: BrowserTab, drawing: Str) -> List<Text> {
  name = "> text:not(.set-by)"
  names = tab.texts(css("{drawing} .key-mark:has(.set-by) {name}"))
  bare = tab.texts(css("{drawing} .key-mark:has(.earlier):not(:has(.disc)) {name}"))
  numbers = tab.texts(css("{drawing} .set-by"))
  List.filled_by(names.size, at => {
    if bare.has(names[at]) { "{names[at]} ({numbers[at]})" } else { "{names[at]} {numbers[at]}" }
  })
}

// CSS defines a printed inch as 96 pixels.
pub const pixels_per_mm = 96.0 / 25.4

pub fn is_inside(box: BoundingBox, frame: BoundingBox) -> Bool {
  frame.x <= box.x
    and box.x + box.width <= frame.x + frame.width
    and frame.y <= box.y
    and box.y + box.height <= frame.y + frame.height
}

// Lessons.

// "A4>A3" tunes, "G3-E4" checks, and "C4" is a reminder.
fn action_of(step: Str) -> Action {
  ends = step.replace("-", " ").replace(">", " ").words().list().map(it => notes.named(it))
  [from, to] = ends else return :remind(ends[0])
  if step.has('>') { :tune(Pair { from, to }) } else { :check(Pair { from, to }) }
}

// Each stage has a name and its steps, such as "A4>A3 G3-E4".
pub fn in_stages(stages: [(StageName, Text)], name: Name = "Lesson") -> Variant {
  var made = Variant(name)
  for stage, (stage_name, steps) in stages {
    if stage > 0 { made.add_stage(id: stage + 1) }
    made.rename_stage(stage, stage_name)
    for step in steps.words() { made.append(action_of(step)) }
  }

  made
}

pub fn in_one_stage(steps: Str, name: Name = "Lesson") -> Variant {
  in_stages([("", steps)], name: name)
}

// A real lesson of 27 steps.
pub fn real_lesson() -> Variant {
  in_stages([
    ("White keys", "A4>A3 A3>D4 A3>E4 D4>G3 G3-E4 E4>B3 G3-B3 G3>C4 C4-E4 C4>F3 F3-A3 F3-D4"),
    ("Sharps", "B3>F♯3 F♯3>C♯4 A3-C♯4 C♯4>G♯3 G♯3-C4 G♯3>D♯4 B3-D♯4 F♯3-D♯4"),
    ("Closing", "D♯4>A♯3 F♯3-A♯3 A♯3-D4 F3>F4 C♯4-F4 G♯3-F4 A♯3-F4"),
  ])
}

// Two stages need C4 before the third sets it.
pub fn late_c4() -> Variant {
  in_stages([("One", "A4>A3 C4>G4"), ("Two", "C4>F3 C4>E4"), ("Three", "A3>C4")])
}

// F3 proves an octave and a fourth before step 6 tunes it.
pub fn lesson_on_f3() -> Variant { in_one_stage("A4>A3 F3-A3 F3-A4 A3>D4 F3-D4 A3>F3 F3-A3") }

// C4 has both a flag and a number.
pub fn muddle() -> Variant { in_one_stage("A4>A3 C4>G4 C4>F3 E4-A3 A3>C4") }

// Fifths up and down the piano, each with the same wording, in stages of about the same length.
pub fn long_lesson(steps: Size, stages: Size, wording: Wording) -> Variant {
  var made = Variant("Lesson")
  for at in 0..steps {
    made.append(:tune(Pair { from: 10 + at % 70, to: 17 + at % 70 }), wording: wording)
  }

  for stage in 1..stages { made.divide_at(stage * steps / stages, id: stage + 1) }
  made
}
