import test_tabs { css }
import ../helpers { open_empty, play }

with test_tabs

test "the four tools fit the window, and the keys stay put as the prompt changes" {
  set_time_limit(120s)
  tab = open_empty()
  for width in [320, 390, 450, 760, 1024, 1100, 1200] {
    tab.resize(width, 800)
    tab.click("Tune")
    expect not tab.overflows_horizontally(css(".tools"))
    gap = tab.bounding_box(css("#piano")).y - tab.bounding_box(css(".tools")).y
    play(tab, "A4")
    expect tab.bounding_box(css("#piano")).y - tab.bounding_box(css(".tools")).y == gap
  }
}
