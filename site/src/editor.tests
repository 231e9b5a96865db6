import test_tabs { TabStorageArea, css, open_blank_tab, open_tab, role }
import ./helpers { on_strip, open_empty, piano_key, play }

with test_tabs

test "pairs of keys become numbered steps, which outlast a reload" {
  tab = open_empty()
  play(tab, "A4 A3 A3 E4")
  tab.click("Check")
  play(tab, "E4 A4")
  tab.click("Reminder")
  play(tab, "C4")
  tab.reload()
  expect on_strip(tab, "step-number") == ["1", "2", "3", "4"]
  expect on_strip(tab, "subject") == ["A4 → A3", "A3 → E4", "check E4 – A4", "at C4"]
  expect on_strip(tab, "headline") == ["pure", "0.7 narrow", "1.5 wide", "Reminder"]
  expect tab.texts(css(".set-by")) == ["1", "2", "FORK"]
  expect tab.texts(css(`[data-note="E4"] .set-by`)) == ["2"]
}

test "half a pair is let go by a second click, another tool or an undo" {
  tab = open_empty()
  play(tab, "A4")
  expect tab.texts(css("#prompt")) == ["Step 1. From A4: now click the key to tune."]
  play(tab, "A4 C4")
  tab.click("Check")
  play(tab, "F3 A3 G3")
  expect on_strip(tab, "subject") == ["check F3 – A3"]
  tab.click("Undo")
  expect tab.texts(css("#prompt")) == ["Step 1. Click the two keys to play together."]
  expect tab.is_disabled("Undo")
  tab.click("Redo")
  expect on_strip(tab, "flag") == ["F3 isn’t set yet"]
}

test "the rate shows before the second key is clicked" {
  tab = open_empty()
  play(tab, "F3")
  tab.hover(piano_key("D4"))
  expect tab.texts(css(".sketch text")) == ["major sixth, 7.9 wide"]
}

test "two tabs add to the same strip, and neither can undo the other's work" {
  set_time_limit(120s)
  first = open_empty()
  second = open_tab("/")
  play(first, "A4 A3 A3")
  play(second, "A3 D4")
  expect first.is_disabled("Undo")
  play(first, "E4")
  expect on_strip(second, "subject") == ["A4 → A3", "A3 → D4", "A3 → E4"]
  first.click("Undo")
  expect on_strip(second, "subject") == ["A4 → A3", "A3 → D4"]
}

test "the page says so if what was saved can't be read" {
  tab = open_tab("/")
  tab.store(each(TabStorageArea.unsent, TabStorageArea.local), "tuning-strips", `{"variants":[]}`)
  tab.reload()
  expect tab.has_text(role(:alert), "couldn’t be read")
  play(tab, "A4 A3")
  expect tab.count(role(:alert)) == 0
}

test "work that the page's first version saved is still there, and can be added to" {
  tab = open_blank_tab()
  older = `{"variants":[{"name":"Lesson","steps":[{"id":1,"action":{"remind":40}}]}]}`
  tab.store(:local, "tuning-strips", older)
  tab.visit("/")
  expect on_strip(tab, "subject") == ["at C4"]
  play(tab, "A4 A3")
  tab.reload()
  expect on_strip(tab, "subject") == ["at C4", "A4 → A3"]
  expect tab.stored(:local, "tuning-strips") == older
}

test "work goes on while the browser's storage is full" {
  tab = open_empty()
  tab.set_storage_full(true)
  play(tab, "A4 A3 A3 D4")
  expect on_strip(tab, "subject") == ["A4 → A3", "A3 → D4"]
}

test "a piano with 85 keys has no C8 to click" {
  tab = open_empty()
  expect tab.count(piano_key("C8")) == 1
  tab.type("Measured across", "A0 to A7 (85 keys)")
  expect tab.count(piano_key("A7")) == 1 and tab.count(piano_key("C8")) == 0
}

test "the arrow keys and a half-made pair keep to the piano, when it loses its top keys" {
  set_time_limit(120s)
  tab = open_empty()
  tab.press_in(piano_key(each("A♯7", "B7", "C8")), "enter")
  tab.type("Measured across", "A0 to A7 (85 keys)")
  tab.press_in(css(".key[tabindex='0']"), "right")
  for key in ["enter", "left", "enter"] { tab.press(key) }
  expect on_strip(tab, "subject") == ["A7 → G♯7"]
}
