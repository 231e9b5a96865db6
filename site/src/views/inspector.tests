import test_tabs { css, open_tab }
import ../helpers { on_strip, play }

with test_tabs

test "the selected step names its partials, and says if they beat too fast to count" {
  set_time_limit(120s)
  tab = open_tab("/")
  play(tab, "A3 G4")
  expect on_strip(tab, "headline")[17] == "28.0 wide"
  expect tab.texts(css(".partials"))
    == ["Minor seventh · partials 7:4 · listen at 1554 Hz · too fast to count"]
  play(tab, "A3 A♯3")
  expect on_strip(tab, "headline")[18] == "23.8 narrow"
  expect tab.texts(css(".partials")) == ["Minor second · partials 16:15 · listen at 3508 Hz"]
}
