// Plays the selected step's interval.
import ./editor
import ./rules/beats { Beat }
import ./rules/tones
import ./speaker { Speaker }

pub const seconds = 5

var sounding: Beat? = none

pub live is_on = @sounding is not none

pub fn toggle() {
  if @is_on { return stop() }
  beat = editor.selected?.beat else return
  Speaker.play(tones.of(beat), F64(seconds))
  @sounding = beat
}

fn stop() {
  Speaker.hush()
  @sounding = none
}

task stop_at_the_end {
  run while @is_on

  await sleep(1s * seconds)
  stop()
}

// What's heard is always the rate that's shown.
task stop_when_outdated {
  run while @is_on and @sounding != editor.selected?.beat

  stop()
}
