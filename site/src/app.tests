import test_tabs { css, open_blank_tab, open_tab, role }
import ./helpers { add_variant, enter_in, mark, on_strip, open_empty, play, step_row }

with test_tabs

test "the first visit shows a finished strip, with its rates" {
  tab = open_tab("/")
  expect tab.texts(css(".standing .strip-tuning"))
    == ["A4 = 440 Hz · Equal temperament · rates in beats a second"]
  expect tab.texts(css(".label .subject"))[..4] == ["at A4", "A4 → A3", "A3 → D4", "A3 → E4"]
  expect tab.texts(css(".label .headline"))[..4] == ["Reminder", "pure", "1.0 wide", "0.7 narrow"]
}

test "the first strip in README.md comes out as it says" {
  set_time_limit(120s)
  tab = open_tab("/")
  add_variant(tab, "Blank strip")
  enter_in(tab, "Measured width", "1232")
  play(tab, "A4 A3 A3 D4 A3 E4")
  tab.click("Check")
  play(tab, "F3 A3")
  expect on_strip(tab, "subject") == ["A4 → A3", "A3 → D4", "A3 → E4", "check F3 – A3"]
  expect on_strip(tab, "headline") == ["pure", "1.0 wide", "0.7 narrow", "6.9 wide"]
  expect on_strip(tab, "flag") == ["F3 isn’t set yet"]
  mark(tab, "F3")
  expect on_strip(tab, "flag") == [] and on_strip(tab, "remark") == ["test note F3"]
  tab.click(role(:tab, "Print"))
  expect tab.texts(css(".choices :is(h2, p)"))
    == ["1 sheet", "The strip is 234 mm long, for a keyboard that measures 1232 mm."]
  expect tab.has_text(css(".placing"), "left side of F3,")
}

test "on the screen, a black key's mark is over the middle of that key" {
  tab = open_tab("/")
  mark = tab.bounding_box(css(`.standing [data-note="C♯4"] .dot`))
  black = tab.bounding_box(css("#key-41"))
  expect (mark.x + mark.width / 2.0).is_near(black.x + black.width / 2.0, 0.5)
  expect 0.0 < mark.x < 1280.0
}

test "choosing a step that's out of sight scrolls the piano to it" {
  tab = open_empty()
  play(tab, "A1 A0 A4 D4")
  label = css(`.standing .label[data-step="1"]`)
  expect tab.bounding_box(label).x < 0.0
  tab.click(step_row(1))

  // This octave is too near the end to be centered, so the piano stops with A0 at its left edge.
  expect tab.bounding_box(css("#key-1")).x == tab.bounding_box(css("#piano")).x
}

test "every screen fits a phone" {
  tab = open_blank_tab()
  tab.resize(390, 800)
  tab.visit("/")
  for name in ["Design", "Compare", "Print"] {
    tab.click(role(:tab, name))
    expect not tab.overflows_horizontally(css("html"))
  }
}

test "the page survives being used at random" {
  set_time_limit(180s)
  open_tab("/").run_random_steps(60)
}
