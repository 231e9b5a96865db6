// Sounds sine tones. It's a port so that a test can hear what was played.
import browser
import ./rules/tones { Tone }

pub port Speaker {
  play(chord: [Tone], seconds: F64)
  hush()
}

pub data WebAudio {}

pub WebAudio is Speaker {
  fn play(self, chord: [Tone], seconds: F64) { sound(chord, seconds) }
  fn hush(self) { fade_out() }
}

// Sound starts and stops over this many seconds, or it would click.
const fade = 0.04

// A browser allows sound only after a click or a key press, so this is made for the first chord.
var audio: AudioContext? = none
var volume: GainNode? = none

fn sound(chord: [Tone], seconds: F64) {
  if @audio is none and window.supports("AudioContext") { @audio = AudioContext() }
  context = @audio else return
  now = context.current_time
  mix = GainNode(context, gain: 0.0)
  mix.gain.set_target_at_time(1.0, now, fade / 4.0)
  mix.gain.set_target_at_time(0.0, now + seconds - 6.0 * fade, fade)
  mix.connect(context.destination)
  @volume = mix
  for tone in chord {
    oscillator = OscillatorNode(context, frequency: tone.hertz)
    level = GainNode(context, gain: tone.loudness)
    oscillator.connect(level)
    level.connect(mix)
    oscillator.start(now)
    oscillator.stop(now + seconds)
  }
}

fn fade_out() {
  mix = @volume.take() else return
  mix.gain.set_target_at_time(0.0, mix.context.current_time, fade)
}
