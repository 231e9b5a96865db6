// The flags on the keys, wherever the strip is drawn.
import test_tabs { BrowserTab, css }
import ../helpers { key_flags, open_empty, play }

with test_tabs

// Drags the middle of a label to a point of the editor's piano.
fn drag_label(tab: BrowserTab, number: Int, x: F64, y: F64) {
  tab.hover(css(".standing .label[data-step='{number}']"))
  tab.pointer_down()
  tab.point_at(css("#piano"), x + 10.0, y)
  tab.point_at(css("#piano"), x, y)
  tab.pointer_up()
}

test "a key is flagged in print, even if its step's label is hidden under another" {
  set_time_limit(120s)
  tab = open_empty()
  play(tab, "C4 G4 A4 A3")
  tab.paste(
    "Your wording",
    "Listen for a long while, until the octave is quite still, and then test it",
  )
  for number in [1, 2] { drag_label(tab, number, 700.0, 150.0) }

  tab.set_printing(true)
  hidden = tab.bounding_box(css(".leaf .flag"))
  cover = tab.bounding_box(css(".leaf [data-step='2'] .plate"))
  expect cover.overlaps(hidden)
  expect key_flags(tab, ".leaf") == ["C4 1"]
  expect not cover.overlaps(tab.bounding_box(css(".leaf .key-flag")))
}
