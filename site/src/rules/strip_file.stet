// What a variant's file holds, and how large it may be. The file has no keyboard in it, so an
// apprentice's copy fits the piano that the apprentice has measured.
import json
import ./variant { Variant }

// A much larger file would freeze the page as it was laid out.
pub const max_bytes = 100_000

pub type Reading = opened(Variant) | too_large | not_a_strip

pub fn read(text: Str) -> Reading {
  if text.size > max_bytes { return :too_large }
  :opened(json.try_decode<Variant>(text) else return :not_a_strip)
}

pub fn write(saved: Variant) -> Text? {
  // No file is written that would be refused for its size.
  claim if result is some(text) { text.size <= max_bytes and read(text) is not :too_large }

  json.encode(saved)
}
