import test_tabs { css, wait }
import ./helpers { enter_in, open_empty, play }
import ./rules/tones { Tone }

type Recorder {}

Recorder is Speaker {
  fn play(self, _chord: [Tone], _seconds: F64) {}
  fn hush(self) {}
}

test "the loudest tones are the shared partials" with test_tabs, Speaker = Recorder {} {
  tab = open_empty()
  play(tab, "A3 F3")
  expect tab.texts(css(".partials")) == ["Major third · partials 5:4 · listen at 877 Hz"]
  tab.click("Listen")
  loudest = Speaker.play.calls[0].args.chord.sorted_by(tone => -tone.loudness)[..2]
  expect loudest.map(tone => tone.hertz.to_fixed(2)) == ["873.07", "880.00"]
  expect Speaker.hush.calls.size == 0
  enter_in(tab, "Pitch in hertz", "442")
  expect Speaker.hush.calls.size == 1 and tab.is_visible("Listen")
}

test "a sound can be stopped and begun again, and ends by itself" with test_tabs {
  tab = open_empty()
  play(tab, "A4 D4")
  tab.click("Listen")
  wait(3s)
  tab.click("Stop")
  tab.click("Listen")
  wait(4s)
  expect tab.is_visible("Stop")
  wait(1s)
  expect tab.is_visible("Listen")
}
