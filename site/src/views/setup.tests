import test_tabs { BrowserTab, css, role, wait }
import ../helpers { add_variant, enter_in, on_strip, open_empty, piano_key, play }

with test_tabs

fn open_lesson() -> BrowserTab {
  tab = open_empty()
  play(tab, "A4 A3 A3 E4 A3 F3")
  tab.type("Your wording", "6.9 at A440")
  tab
}

test "pitch and temperament change every rate, and none of the wording" {
  tab = open_lesson()
  expect on_strip(tab, "headline") == ["pure", "0.7 narrow", "6.9 wide"]
  enter_in(tab, "Pitch in hertz", "466")
  expect on_strip(tab, "headline") == ["pure", "0.8 narrow", "7.3 wide"]
  tab.type(css("#temperament"), "Quarter-comma meantone")
  expect on_strip(tab, "headline") == ["pure", "2.2 narrow", "pure"]
  expect tab.texts(css(".step .headline")) == ["pure", "2.2 narrow", "pure"]
  expect on_strip(tab, "wording") == ["6.9 at A440"]
  tab.click("Undo")
  tab.click("Undo")
  expect on_strip(tab, "headline") == ["pure", "0.7 narrow", "6.9 wide"]
  expect tab.value("Pitch in hertz") == "440"
}

test "a new tuning reaches the selected step, the arc that's being picked, and the compared strip" {
  tab = open_lesson()
  swell = tab.attribute(css(".swell path"), "d")
  enter_in(tab, "Pitch in hertz", "415")
  tab.type(css("#temperament"), "Vallotti")
  expect tab.texts(css(".partials")) == ["Major third · partials 5:4 · listen at 829 Hz"]
  expect tab.attribute(css(".swell path"), "d") != swell
  expect tab.value("Your wording") == "6.9 at A440"
  play(tab, "A3")
  tab.hover(piano_key("G4"))
  expect tab.texts(css(".sketch text")) == ["minor seventh, 29.7 wide"]
  tab.click(role(:tab, "Compare"))
  expect tab.texts(css(".strip-card .headline")) == ["pure", "1.4 narrow", "2.8 wide"]
  expect tab.texts(css(".strip-card .wording")) == ["6.9 at A440"]
}

test "her own offsets are used, and are still there after she tries another temperament" {
  tab = open_lesson()
  tab.type(css("#temperament"), "My own offsets")
  enter_in(tab, "Offset of E", "1.96")
  enter_in(tab, "Offset of F", "20")
  expect on_strip(tab, "headline") == ["pure", "pure", "3.2 narrow"]
  tab.type(css("#temperament"), "Vallotti")
  tab.type(css("#temperament"), "My own offsets")
  expect tab.value("Offset of F") == "20"
  tab.type(css("#temperament"), "Vallotti")
  tab.click("Replace my own offsets with these")
  expect tab.value("Offset of F") == "7.82" and tab.attribute("Offset of F", "readonly") is none
}

test "a temperament that's copied into her own offsets is rounded" {
  tab = open_empty()
  tab.click("Check")
  play(tab, "G7 B7")
  tab.type(css("#temperament"), "Quarter-comma meantone")
  expect on_strip(tab, "headline") == ["pure"]
  tab.click("Replace my own offsets with these")
  expect tab.value("Offset of G") == "6.84" and tab.value("Offset of B") == "-6.84"
  expect on_strip(tab, "headline") == ["0.1 wide"]
}

test "changing the fork flags the step that started from the old one" {
  tab = open_lesson()
  tab.type("Fork’s note", "C5")
  expect tab.value("Pitch in hertz") == "523.25"
  expect on_strip(tab, "flag") == ["A4 isn’t set yet"]
}

test "a width in the wrong unit is refused with a reason, and accepted in the right one" {
  tab = open_empty()
  enter_in(tab, "Measured width", "48 1/4")
  expect tab.is_visible("“48 1/4” wasn’t used. Enter a width from 900 to 1400 mm.")
  expect tab.value("Measured width") == "1225"
  wait(11s)
  tab.type("Unit", "inches")
  enter_in(tab, "Measured width", "48 1/4")
  expect not tab.screen().contains("wasn’t used")
  tab.type("Unit", "mm")
  expect tab.value("Measured width") == "1225.55"
}

test "an entry that changes nothing isn't a step to undo" {
  tab = open_empty()
  enter_in(tab, "Pitch in hertz", "440.0")
  expect tab.is_disabled("Undo")
}

// Each field that takes a number, with one that it accepts.
const number_fields: List<(Text, Text)> = [
  ("Measured width", "1210"), ("Pitch in hertz", "442"), ("Offset of E", "-2"),
]

fn open_own_offsets() -> BrowserTab {
  tab = open_empty()
  tab.type(css("#temperament"), "My own offsets")
  tab
}

test "a blank offset is 0, but a blank pitch is refused" {
  tab = open_own_offsets()
  for typed in ["6", ""] { enter_in(tab, "Offset of C", typed) }
  expect tab.value("Offset of C") == "0" and not tab.screen().contains("That was blank")
  enter_in(tab, "Pitch in hertz", "")
  expect tab.value("Pitch in hertz") == "440"
  expect tab.is_visible("That was blank. Enter a pitch from 380 to 480 Hz.")
}

test "a number is kept, however she leaves its field" {
  set_time_limit(120s)
  tab = open_own_offsets()
  way = each("reload", "print", "another screen")
  for (field, typed) in number_fields {
    tab.type(field, typed)
    if way == "print" {
      tab.set_printing(true)
      tab.set_printing(false)
    }

    if way == "another screen" { tab.click(role(:tab, "Compare")) }
    tab.reload()
    expect tab.value(field) == typed
  }
}

test "she's told that a width wasn't used, even if she goes straight on to print" {
  tab = open_empty()
  tab.type("Measured width", "121.5")
  tab.click(role(:tab, "Print"))
  expect tab.is_visible("“121.5” wasn’t used. Enter a width from 900 to 1400 mm.")
}

test "any number that's refused is reported, whatever she clicks next" {
  set_time_limit(180s)
  next = each(role(:tab, "Compare"), role(:tab, "Lesson"), piano_key("C4"), "Undo")
  tab = open_empty()
  add_variant(tab, "Blank strip")
  tab.click("Reminder")
  for (field, typed) in number_fields {
    tab.type(css("#temperament"), "My own offsets")
    tab.type(field, "{typed}?")
    tab.click(next)
    expect tab.screen().contains("“{typed}?” wasn’t used")
    tab.click(role(:tab, "Design"))
    tab.click(role(:tab, "Blank strip"))
    wait(1m)
  }
}
