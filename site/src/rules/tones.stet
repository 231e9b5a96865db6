// The sine tones that an interval is played with. Nothing is made to pulse, so the beat that's
// heard is the real one between the two shared partials.
import ./beats { Beat }

pub data Tone { hertz: F64, loudness: F64 }

const highest_audible = 16_000.0
const quiet_partials = 6
const shared_loudness = 0.14

// Faster beats are heard as roughness, and not as a pulse.
pub const fastest_pulse = 25.0

// The shared partial is brought forward, as a trained ear would bring it.
fn of_string(shared_hertz: F64, shared: Int) -> List<Tone> {
  var found: List<Tone> = [Tone { hertz: shared_hertz, loudness: shared_loudness }]
  for partial in 1..=quiet_partials {
    // The shared partial's multiples would beat too, at twice its rate and more.
    if partial % shared == 0 { continue }
    hertz = shared_hertz * F64(partial) / F64(shared)
    found.push(Tone { hertz, loudness: 0.09 / F64(partial * partial) })
  }

  found
}

pub fn of(beat: Beat) -> List<Tone> {
  both =
    of_string(beat.of_lower, beat.partials.lower) + of_string(beat.of_upper, beat.partials.upper)
  both.filter(tone => tone.hertz < highest_audible)
}

// The outline of the shared partials' swell and fade, as an SVG path that's one unit high.
pub fn swell(beat: Beat, seconds: F64, width: Int) -> Text {
  heights = List.filled_by(width + 1, x => {
    half_turns = beat.rate() * seconds * F64(x) / F64(width)
    if beat.rate() > fastest_pulse {
      0.4
    } else {
      (half_turns * 180.0).to_radians().cos().abs() / 2.0
    }
  })

  var outline = "M 0 0.5"
  for x, height in heights { outline.add(" L {x} {(0.5 - height).to_fixed(2)}") }
  for x, height in reverse heights { outline.add(" L {x} {(0.5 + height).to_fixed(2)}") }
  outline
}
