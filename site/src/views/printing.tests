import test_tabs { BrowserTab, css, open_tab, role }
import ../helpers {
  add_variant, enter_in, in_stages, key_numbers, late_c4, open_empty, open_with, pixels_per_mm,
  play, printed, real_lesson,
}
import ../rules/book { Book }
import ../rules/keyboard { Compass, Keyboard }
import ../rules/sequence { Pair, Pin }
import ../rules/variant { Variant }

with test_tabs

// How far the middle of something is from its sheet's left cut, in printed millimeters.
fn from_cut(tab: BrowserTab, sheet: Int, selector: Str) -> F64 {
  cut = tab.bounding_box(css("[data-sheet='{sheet}'] .cut"))
  box = tab.bounding_box(css("[data-sheet='{sheet}'] {selector}"))
  (box.x + box.width / 2.0 - cut.x) / pixels_per_mm
}

// Where a note's mark ends up once the pieces are glued, measured from what the browser prints.
fn glued_mark(tab: BrowserTab, sheet: Int, note: Str) -> F64 {
  var place = from_cut(tab, sheet, "[data-note='{note}'] .dot")
  for earlier in 1..sheet { place += from_cut(tab, earlier, ".join + .diamond") }

  place
}

test "printed marks are over the measured keys, across every join" {
  set_time_limit(120s)
  tab = open_empty()

  // Each white key of this keyboard is 24.5 mm wide, and a D's mark is at the middle of its key.
  enter_in(tab, "Measured width", "1274")
  tab.click(role(:tab, "Print"))
  tab.click("Cover the whole keyboard")
  expect tab.texts(css("#print-summary"))
    == ["The strip is 1274 mm long, for a keyboard that measures 1274 mm."]
  tab.set_printing(true)
  expect tab.count(css(".leaf")) == 5 and tab.count(css(".overlap")) == 4
  for (sheet, note, whites) in [
    (1, "D1", 3.5), (2, "D2", 10.5), (3, "D4", 24.5), (4, "D6", 38.5), (5, "D7", 45.5),
  ] {
    expect glued_mark(tab, sheet, note).is_near(whites * 24.5, 0.05)
  }

  for (scale, length) in [(".metric", "200.0"), (".imperial", "177.8")] {
    lengths = tab.bounding_boxes(css(scale)).map(box => (box.width / pixels_per_mm).to_fixed(1))
    expect lengths.size == 5 and lengths.all(printed => printed == length)
  }
}

test "a printed arc runs from one note's mark to the other's, with its arrow at the one to tune" {
  tab = open_empty()
  play(tab, "A4 D4")
  tab.set_printing(true)
  (low, high) = (glued_mark(tab, 1, "D4"), glued_mark(tab, 1, "A4"))
  expect from_cut(tab, 1, ".curve").is_near((low + high) / 2.0, 0.05)
  expect (tab.bounding_box(css(".leaf .curve")).width / pixels_per_mm).is_near(high - low, 0.05)
  expect from_cut(tab, 1, ".arrow").is_near(low, 2.0)
}

test "a narrower paper takes another sheet" {
  tab = open_tab("/")
  tab.click(role(:tab, "Print"))
  expect tab.texts(css(".sheet-heading")) == ["Sheet 1 of 1 · F3 to B4 · Fourths and fifths"]
  expect tab.has_text(css(".placing"), "left side of F3,")
  tab.type("Paper", "US Letter")
  expect tab.texts(css(".choices h2")) == ["2 sheets"]
  expect tab.texts(css(".sheet-heading"))[1] == "Sheet 2 of 2 · A♯4 to B4 · Fourths and fifths"
  expect tab.has_text(css(".tab-words"), "Glue sheet 2 here")
}

test "a flag is warned of, and printed" {
  tab = open_empty()
  play(tab, "A4 D4 C4 G4")
  tab.click(role(:tab, "Print"))
  expect tab.texts(css(".alert")) == ["A note isn’t set yet in step 2. Flags are printed too."]
  tab.set_printing(true)
  expect tab.texts(css(".flag")) == ["C4 isn’t set yet"]
}

test "the sheets have each step's number, notes, rate, wording and flag, from any screen" {
  set_time_limit(120s)
  tab = open_empty()
  play(tab, "A4 A3 A3 G4")
  tab.paste("Your wording", "A fast buzz")
  tab.click("Check")
  play(tab, "A3 F3")
  tab.click("Reminder")
  play(tab, "C4")
  tab.paste("Your wording", "Mute the outer strings before you begin")
  tab.click(role(:tab, each("Design", "Compare", "Print")))
  expect printed(tab, ".step-number text") == ["1", "2", "3", "4"]
  expect printed(tab, ".subject") == ["A4 → A3", "A3 → G4", "check A3 – F3", "at C4"]
  expect printed(tab, ".headline") == ["pure", "28.0 wide", "6.9 wide", "Reminder"]
  expect printed(tab, ".wording") == ["A fast buzz", "Mute the outer strings", "before you begin"]
  expect printed(tab, ".flag text") == ["F3 isn’t set yet"]
}

test "the sheets' rates follow the pitch, the temperament and undo, and their wording doesn't" {
  set_time_limit(120s)
  tab = open_empty()
  play(tab, "A4 A3 A3 G4 A3 F3")
  tab.paste("Your wording", "6.9 at A440")
  enter_in(tab, "Pitch in hertz", "415")
  expect printed(tab, ".headline") == ["pure", "26.4 wide", "6.5 wide"]
  tab.type(css("#temperament"), "Vallotti")
  expect printed(tab, ".headline") == ["pure", "29.7 wide", "2.8 wide"]
  expect printed(tab, ".strip-tuning") == ["A4 = 415 Hz · Vallotti · rates in beats a second"]
  expect printed(tab, ".wording") == ["6.9 at A440"]
  tab.click("Undo")
  expect printed(tab, ".headline") == ["pure", "26.4 wide", "6.5 wide"]
}

test "the variant that's open is the one that's printed" {
  tab = open_empty()
  play(tab, "A4 F4")
  add_variant(tab, "Copy of this one")
  enter_in(tab, "Pitch in hertz", "415")
  expect printed(tab, ".strip-title") == ["Lesson 2"] and printed(tab, ".headline") == ["13.1 wide"]
  tab.click(role(:tab, "Lesson"))
  expect printed(tab, ".strip-title") == ["Lesson"] and printed(tab, ".headline") == ["13.9 wide"]
}

test "every sheet names the tuning, the width and the keys that were entered" {
  set_time_limit(120s)
  tab = open_with(Book { variants: [Variant("Lesson")], prints_every_key: true })
  enter_in(tab, "Measured width", "1219.5")
  expect printed(tab, ".measured")
    == List.filled(5, "A4 = 440 Hz · Equal temperament · 1219.5 mm from A0 to C8 (88 keys)")
  tab.type("Unit", "inches")
  enter_in(tab, "Measured width", "46 1/2")
  tab.type("Measured across", "A0 to A7 (85 keys)")
  enter_in(tab, "Pitch in hertz", "442.5")
  expect printed(tab, ".measured")
    == List.filled(5, "A4 = 442.5 Hz · Equal temperament · 1181.1 mm from A0 to A7 (85 keys)")
}

test "an arc is drawn on every sheet that it passes over" {
  tab = open_empty()
  play(tab, "A4 A1")
  tab.click(role(:tab, "Print"))
  tab.click("Cover the whole keyboard")
  arcs = List.filled_by(5, at => tab.count(css("[data-sheet='{at + 1}'] .curve")))
  expect arcs == [1, 1, 1, 0, 0]
}

test "labels that were dragged onto each other are warned of" {
  var made = Variant("Lesson")
  made.append(:remind(30))
  for _ in 0..2 {
    made.pin(made.append(:remind(49)), Pin { across: 0, up: 40_000 })
  }

  tab = open_with(Book { variants: [made] }, at: :preview)
  expect tab.texts(css(".alert")) == ["Labels overlap in steps 2, 3. Drag them apart first."]
}

test "the fold is at the foot of the key names, and the ruler's numbers are at their ticks" {
  tab = open_empty()
  tab.set_printing(true)
  names = tab.bounding_box(css(".leaf .fork rect"))
  expect tab.bounding_box(css(".fold")).y.is_near(names.y + names.height, 0.2)
  for (number, length) in [("150", 150.0), ("5", 127.0)] {
    box = tab.bounding_box(css(".ruler text", text: number))
    from_zero = box.x + box.width / 2.0 - tab.bounding_box(css(".metric")).x
    expect (from_zero / pixels_per_mm).is_near(length, 0.2)
  }
}

test "a strip that covers 85 keys is as long as they measure" {
  tab = open_with(Book { variants: [Variant("Lesson")], prints_every_key: true })
  enter_in(tab, "Measured width", "1180")
  tab.type("Measured across", "A0 to A7 (85 keys)")
  tab.click(role(:tab, "Print"))
  expect tab.texts(css("#print-summary"))
    == ["The strip is 1180 mm long, for a keyboard that measures 1180 mm."]
}

// A file from another piano, or a change of keyboard, can bring steps that no click could add.
test "the strip fits the piano, or else the preview names each step that runs past it" {
  set_time_limit(120s)
  (compass, note) = (each(Compass.to_c8, Compass.to_a7), each(85, 86, 88))
  var made = Variant("Lesson")
  made.append(:remind(49))
  made.append(:tune(Pair { from: 49, to: note }))
  made.append(:check(Pair { from: note, to: 49 }))
  made.append(:remind(note))
  book = Book { keyboard: Keyboard { compass }, variants: [made], prints_every_key: true }
  tab = open_with(book, at: :preview)
  if compass == :to_c8 or note == 85 {
    expect tab.has_text(css("#print-summary"), "The strip is 1225 mm long")
    expect tab.texts(css(".alert")) == []
  } else {
    expect tab.texts(css(".alert"))
      == ["This piano lacks a key in steps 2, 3, 4, so the strip runs past its end."]
  }
}

test "the preview stays gray until a reload, and that's nothing to undo" {
  set_time_limit(120s)
  (tab, gray) = (open_with(Book(), at: :preview), css(".sheets.gray"))
  expect not tab.is_visible(gray)
  tab.click("Preview in gray")
  expect tab.is_visible(gray) and tab.is_disabled("Undo")
  for screen in ["Design", "Print"] { tab.click(role(:tab, screen)) }
  expect tab.is_visible(gray)
  tab.reload()
  tab.click(role(:tab, "Print"))
  expect not tab.is_visible(gray)
}

test "the dialog for a name isn't printed" {
  tab = open_empty()
  for button in [role(:tab, "Print"), "This variant", "Rename…"] { tab.click(button) }
  expect tab.is_visible(role(:dialog))
  tab.set_printing(true)
  expect not tab.is_visible(role(:dialog))
}

test "only the sheets are printed, whatever is open, and a dialog is still there afterward" {
  set_time_limit(180s)
  tab = open_empty()
  tab.click(role(:tab, each("Design", "Print")))
  for button in each("Help", "New variant", "This variant/Rename…").split('/') { tab.click(button) }

  is_dialog = tab.is_visible(css("dialog"))
  overlay = css("dialog, [role=menu]")
  tab.set_printing(true)
  expect tab.texts(css(".strip-title")) == ["Lesson"] and not tab.is_visible(overlay)
  tab.set_printing(false)
  expect tab.is_visible(css("dialog")) == is_dialog
}

test "each stage that has steps is printed from a new sheet, or just the one that's chosen" {
  set_time_limit(120s)
  book = Book { variants: [in_stages([("", "A4>A5 A5>A6"), ("", "A6>A7"), ("", "")])] }
  tab = open_with(book, at: :preview)
  expect printed(tab, ".sheet-heading") == [
    "Sheet 1 of 2 · A4 to D6 · Lesson · Stage 1 of 3",
    "Sheet 2 of 2 · D♯6 to A6 · Lesson · Stage 1 of 3",
    "Sheet 1 of 1 · A6 to A7 · Lesson · Stage 2 of 3",
  ]
  expect tab.texts(css(".choices :is(h2, p)"))
    == ["3 sheets", "The strips are 343 and 178 mm long, for a keyboard that measures 1225 mm."]
  expect tab.has_text(css("[data-stage='2'] .placing"), "left side of A6,")
  expect printed(tab, ":is(.flag, .key-flag)") == []
  tab.set_printing(true)
  dots = tab.bounding_boxes(css("[data-stage='2'] .dot"))
  expect dots.size == 13 and ((dots[12].x - dots[0].x) / pixels_per_mm).to_fixed(1) == "164.9"
  tab.set_printing(false)

  tab.click("Cover the whole keyboard")
  expect printed(tab, ".sheet-heading").size == 10
  tab.type("Stages", "Stage 2 of 3")
  expect printed(tab, ".sheet-heading").map(it => it.ends_with("Stage 2 of 3")) == [true; 5]
  tab.type("Stages", "Stage 3 of 3")
  expect tab.has_text(css(".sheets"), "has no steps") and tab.is_disabled("Print the sheets")
  tab.set_printing(true)
  expect tab.screen() == "at /"  // That is the address, and nothing on the page.
}

test "the second strip of a real lesson has its own steps, and explains the earlier ones' numbers" {
  set_time_limit(120s)
  tab = open_with(Book { paper: :a3, variants: [real_lesson()] })
  expect printed(tab, ":is(.flag, .key-flag)") == []
  enter_in(tab, "Pitch in hertz", "415")
  expect [11, 19, 25].flat_map(number => printed(tab, "[data-step='{number}'] .headline"))
    == ["6.5 wide", "9.2 wide", "10.4 wide"]
  tab.set_printing(true)
  second = ".leaf[data-stage='2']"
  expect tab.texts(css("{second} .strip-title")) == ["Lesson · Stage 2 of 3 · Sharps"]
  expect tab.texts(css("{second} .step-number")).join(" ") == "13 14 15 16 17 18 19 20"
  expect tab.count(css("{second} .arc")) == 8
  expect key_numbers(tab, second).join(", ")
    == "F3 (10), F♯3 13, G3 (4), G♯3 16, A3 (1), B3 (6), C4 (8), C♯4 14, D4 (2), D♯4 18, E4 (3)"
  expect tab.texts(css(".foot")).map(it => it.contains("earlier stage")) == [false, true, true]
}

test "a variant with no steps prints one blank strip, however many stages it has" {
  tab = open_with(Book { variants: [in_stages([("", ""), ("", "")])] }, at: :preview)
  expect printed(tab, ".sheet-heading") == ["Sheet 1 of 1 · E4 to D5 · Lesson · Stage 1 of 2"]
  tab.type("Stages", "Stage 2 of 2")
  expect printed(tab, ".sheet-heading") == ["Sheet 1 of 1 · E4 to D5 · Lesson · Stage 2 of 2"]
}

test "the warnings cover every stage, and labels on different strips don't overlap" {
  var made = in_stages([("", "C4>G4"), ("", "A4>C8"), ("", "D4>G3")])
  for stage in [0, 1, 2, 2] {
    made.pin(made.insert(stage, 1, :remind(49)), Pin { across: 0, up: 40_000 })
  }

  tab = open_with(Book { keyboard: Keyboard { compass: :to_a7 }, variants: [made] }, at: :preview)
  for choice in ["Every stage", "Stage 1 of 3"] {
    tab.type("Stages", choice)
    expect tab.texts(css(".alert")) == [
      "This piano lacks a key in step 3, so the strip runs past its end.",
      "A note isn’t set yet in steps 1, 5. Flags are printed too.",
      "Labels overlap in steps 6, 7. Drag them apart first.",
    ]
  }
}

test "the sheets are printed, and not a stage's menu or its dialog for a name" {
  tab = open_with(Book { paper: :a3, variants: [late_c4()] })
  for button in ["This stage", "Rename stage…"] {
    tab.click(button)
    tab.set_printing(true)
    expect tab.texts(css(".strip-title")).size == 3
      and not tab.is_visible(css("dialog, [role=menu]"))
    tab.set_printing(false)
  }
}
