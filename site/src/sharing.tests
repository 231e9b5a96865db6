import json
import test_tabs { TestFile, css, open_tab, role }
import ./helpers {
  enter_in, key_numbers, long_lesson, on_strip, open_a_file, open_empty, open_with, play,
  save_as_file, variant_names,
}
import ./rules/book { Book }

with test_tabs

test "a saved variant opens in another browser, beside what's there" {
  teacher = open_empty()
  play(teacher, "A4 F4")
  teacher.type("Your wording", "Très vite")
  enter_in(teacher, "Pitch in hertz", "415")
  saved = save_as_file(teacher)
  expect saved.name == "Lesson.strip.json"

  apprentice = open_tab("/", browser: "apprentice")
  open_a_file(apprentice, saved)
  expect variant_names(apprentice) == ["Fourths and fifths", "Lesson"]
  expect on_strip(apprentice, "headline") == ["13.1 wide"]
  expect on_strip(apprentice, "wording") == ["Très vite"]
}

test "a file brings its pitch, and is fitted to the keyboard of whoever opens it" {
  set_time_limit(120s)
  teacher = open_tab("/")
  enter_in(teacher, "Measured width", "1232")
  enter_in(teacher, "Pitch in hertz", "415")
  saved = save_as_file(teacher)

  apprentice = open_tab("/", browser: "apprentice")
  enter_in(apprentice, "Measured width", "1180")
  apprentice.type("Measured across", "A0 to A7 (85 keys)")
  open_a_file(apprentice, saved)
  expect apprentice.texts(css(".standing .strip-title")) == ["Fourths and fifths 2"]
  expect on_strip(apprentice, "headline")[8] == "6.5 wide"
  apprentice.click(role(:tab, "Print"))
  expect apprentice.texts(css("#print-summary"))
    == ["The strip is 260 mm long, for a keyboard that measures 1180 mm."]
  expect apprentice.texts(css(".measured"))
    == ["A4 = 415 Hz · Equal temperament · 1180 mm from A0 to A7 (85 keys)"]
}

test "any other file is refused, and changes nothing" {
  tab = open_empty()
  odd = `{"name":"x","steps":[{"id":1,"action":{"remind":89}}]}`
  open_a_file(tab, TestFile { name: "odd.json", body: odd.bytes })
  expect tab.is_visible("“odd.json” isn’t a strip that this page saved.")
  expect variant_names(tab) == ["Lesson"]
}

test "a file from before stages opens as one, whose strip reaches the fork and names no stage" {
  tab = open_empty()
  older = `{"name":"Old","steps":[{"id":1,"action":{"tune":{"from":33,"to":37}}}]}`
  open_a_file(tab, TestFile { name: "old.json", body: older.bytes })
  expect tab.count(css(".stage")) == 1 and not tab.screen().contains("Stage 1")
  tab.set_printing(true)
  expect tab.texts(css(".sheet-heading, .strip-title")) == ["Sheet 1 of 1 · F3 to A4 · Old", "Old"]
  expect key_numbers(tab, ".leaf") == ["A3 1", "A4 FORK"] and tab.count(css(".foot text")) == 5
}

test "a long lesson with a sentence on each step opens again" {
  set_time_limit(240s)
  sentence = "Listen to the beats and compare them with the last check: a little faster, and never with a jump."
  lesson = long_lesson(640, 40, sentence)
  teacher = open_with(Book { variants: [lesson] })
  saved = save_as_file(teacher)

  apprentice = open_tab("/", browser: "apprentice")
  open_a_file(apprentice, saved)
  expect variant_names(apprentice) == ["Fourths and fifths", "Lesson"]
  expect json.decode<Book>(apprentice.stored(:unsent, "tuning-strips") else "").variant() == lesson
}
