import test_tabs { BrowserTab, css, wait }
import ../helpers { change_variant, open_empty, play }

with test_tabs

const label = css(".standing .label")

fn open_fifth() -> BrowserTab {
  tab = open_empty()
  play(tab, "A4 D4")
  tab
}

// Takes hold of the label, and moves it 60 pixels to the right and 40 up.
fn start_drag(tab: BrowserTab) {
  (box, piano) = (tab.bounding_box(label), tab.bounding_box(css("#piano")))
  (x, y) = (box.x - piano.x + 20.0, box.y - piano.y + 10.0)
  tab.point_at(css("#piano"), x, y)
  tab.pointer_down()
  tab.point_at(css("#piano"), x + 30.0, y)
  tab.point_at(css("#piano"), x + 60.0, y - 40.0)
}

test "a label follows the pointer at any zoom, and its drag is one step to undo" {
  tab = open_fifth()
  if each(false, true) { tab.click("Zoom out") }
  before = tab.bounding_box(label)
  start_drag(tab)
  tab.pointer_up()
  after = tab.bounding_box(label)
  expect after.x.is_near(before.x + 60.0, 1.0) and after.y.is_near(before.y - 40.0, 1.0)
  expect tab.bounding_box(css(".standing .curve")).y.is_near(after.y + after.height / 2.0, 1.0)
  tab.click("Undo")
  expect tab.bounding_box(label) == before
}

test "a drag that's given up leaves the label where it was" {
  tab = open_fifth()
  before = tab.attribute(label, "transform")
  start_drag(tab)
  expect tab.attribute(label, "transform") != before
  tab.press("escape")
  tab.pointer_up()
  expect tab.attribute(label, "transform") == before
}

test "so does a touch that's interrupted" {
  tab = open_fifth()
  before = tab.attribute(label, "transform")
  tab.finger_down(css(".standing"), 625.0, 49.0)
  wait(1s)
  tab.finger_move(css(".standing"), 640.0, 30.0)
  expect tab.attribute(label, "transform") != before
  tab.cancel_touch()
  expect tab.attribute(label, "transform") == before
}

test "the arrow keys move a label, and it can be put back" {
  tab = open_fifth()
  before = tab.bounding_box(label)
  tab.press_in(label, "up")
  expect tab.bounding_box(label).y.is_near(before.y - 6.6, 0.1)
  tab.click("Put its label back")
  expect tab.bounding_box(label) == before
}

test "long wording and a very fast rate stay inside their label" {
  tab = open_empty()
  play(tab, "A♯7 B7")
  tab.paste(
    "Your wording",
    "MUTE THE WOUND STRINGS, écoutez, and remember Hammerklavierstimmungsanweisungen",
  )
  plate = tab.bounding_box(css(".standing .plate"))
  expect tab.count(css(".standing .wording")) > 3
  for words in tab.bounding_boxes(css(".standing .label text")) {
    expect words.x + words.width < plate.x + plate.width
    expect words.y + words.height < plate.y + plate.height
  }
}

test "putting all labels back leaves their wording and their rates" {
  tab = open_fifth()
  tab.paste("Your wording", "Slow roll")
  tab.type(css("#temperament"), "Vallotti")
  before = tab.attribute(label, "transform")
  tab.press_in(label, "up")
  expect tab.attribute(label, "transform") != before
  change_variant(tab, "Put all labels back")
  expect tab.attribute(label, "transform") == before
  expect helpers.on_strip(tab, "wording") == ["Slow roll"]
  expect helpers.on_strip(tab, "headline") == ["2.0 narrow"]
}
