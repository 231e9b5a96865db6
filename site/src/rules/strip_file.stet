// What a variant's file holds, and how large it may be. The file has no keyboard in it, so an
// apprentice's copy fits the piano that the apprentice has measured.
import json { Json }
import ./sequence { Step }
import ./variant { Stage, Variant }

// It's steps and stages that take time to lay out, so many more would freeze the page.
pub const max_steps = 1000
pub const max_stages = 100

// That many take under 800 KB, even if each letter needs the six bytes of a JSON escape.
pub const max_bytes = 1_000_000

// A file of up to this size may have any number of steps and stages, as older ones do.
const small_bytes = 100_000

// These are quick to read, where checking a whole Variant compares each step with every other.
data Parts is Json { steps: List<Step>, stages: List<Stage> = [] }

fn is_too_large(text: Str) -> Bool {
  if text.size <= small_bytes { return false }
  if text.size > max_bytes { return true }
  parts = json.try_decode<Parts>(text) else return true
  parts.steps.size > max_steps or parts.stages.size > max_stages
}

pub type Reading = opened(Variant) | too_large | not_a_strip

pub fn read(text: Str) -> Reading {
  // Every file that the page's earlier versions opened still opens.
  claim if text.size <= 100_000 and json.try_decode<Variant>(text) is some(held) {
    result == :opened(held)
  }

  if is_too_large(text) { return :too_large }
  :opened(json.try_decode<Variant>(text) else return :not_a_strip)
}

// Gives none if the variant is too large for a file.
pub fn write(saved: Variant) -> Text? {
  // No file is written that would be refused for its size.
  claim if result is some(text) { text.size <= max_bytes and read(text) is not :too_large }

  text = json.encode(saved)
  if is_too_large(text) { none } else { text }
}
