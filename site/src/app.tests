import test_tabs { css, open_tab }

with test_tabs

test "the first visit shows a finished strip, with its rates" {
  tab = open_tab("/")
  expect tab.texts(css(".standing .strip-tuning"))
    == ["A4 = 440 Hz · Equal temperament · rates in beats a second"]
  expect tab.texts(css(".label .subject"))[..4] == ["at A4", "A4 → A3", "A3 → D4", "A3 → E4"]
  expect tab.texts(css(".label .headline"))[..4] == ["Reminder", "pure", "1.0 wide", "0.7 narrow"]
}

test "on the screen, a black key's mark is over the middle of that key" {
  tab = open_tab("/")
  mark = tab.bounding_box(css(`.standing [data-note="C♯4"] .dot`))
  black = tab.bounding_box(css("#key-41"))
  expect (mark.x + mark.width / 2.0).is_near(black.x + black.width / 2.0, 0.5)
  expect 0.0 < mark.x < 1280.0
}
