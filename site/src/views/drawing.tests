// The flags on the keys, wherever the strip is drawn.
import test_tabs { BrowserTab, css, role }
import ../helpers { key_flags, muddle, open_empty, open_with, play }
import ../rules/book { Book }

with test_tabs

// Drags the middle of a label to a point of the editor's piano.
fn drag_label(tab: BrowserTab, number: Int, x: F64, y: F64) {
  tab.hover(css(".standing .label[data-step='{number}']"))
  tab.pointer_down()
  tab.point_at(css("#piano"), x + 10.0, y)
  tab.point_at(css("#piano"), x, y)
  tab.pointer_up()
}

test "a key is flagged in print, even if its step's label is hidden under another" {
  set_time_limit(120s)
  tab = open_empty()
  play(tab, "C4 G4 A4 A3")
  tab.paste(
    "Your wording",
    "Listen for a long while, until the octave is quite still, and then test it",
  )
  for number in [1, 2] { drag_label(tab, number, 700.0, 150.0) }

  tab.set_printing(true)
  hidden = tab.bounding_box(css(".leaf .flag"))
  cover = tab.bounding_box(css(".leaf [data-step='2'] .plate"))
  expect cover.overlaps(hidden)
  expect key_flags(tab, ".leaf") == ["C4 1"]
  expect not cover.overlaps(tab.bounding_box(css(".leaf .key-flag")))
}

test "a key's flag gives the first step that needs it, on every screen, and its number stays" {
  set_time_limit(120s)
  tab = open_with(Book { variants: [muddle()] })
  for (screen, drawing) in [
    ("Design", ".standing"), ("Compare", ".strip-card"), ("Print", ".leaf"),
  ] {
    tab.click(role(:tab, screen))
    expect key_flags(tab, drawing) == ["C4 2+", "E4 4"]
    expect tab.texts(css("{drawing} [data-note='C4'] .set-by")) == ["5"]
  }
}

test "the keys' flags follow a step that's dragged up the list, and its undo" {
  set_time_limit(120s)
  tab = open_with(Book { variants: [muddle()] })
  tab.hover(css(".step-list li:nth-child(5) button:not(.step)"))
  tab.pointer_down()
  tab.point_at(css("#step-list"), 20.0, 120.0)
  tab.point_at(css("#step-list"), 20.0, 50.0)
  tab.pointer_up()
  expect tab.texts(css(".step .subject"))[..3] == ["A4 → A3", "A3 → C4", "C4 → G4"]
  expect key_flags(tab, ".standing") == ["E4 5"]
  tab.click("Undo")
  expect key_flags(tab, ".standing") == ["C4 2+", "E4 4"]
  expect tab.texts(css(".standing [data-note='C4'] .set-by")) == ["5"]
}
