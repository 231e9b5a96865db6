// Saves a variant as a file, and opens one. The file has no keyboard in it, so an apprentice's copy
// fits the piano that the apprentice has measured.
import browser
import json
import widgets/toasts
import ./desk
import ./rules/variant { Variant }

// This is room for over a thousand steps. A much larger file would freeze the page as it was laid
// out.
const max_bytes = 100_000

pub fn save_file() {
  Files.download(File([json.encode(desk.variant)], "{desk.variant.title()}.strip.json"))
}

pub action open_file(file: File) {
  queue if running

  if Files.size(file) > max_bytes { return refuse(file, "is too large to be a strip") }
  text = await Files.read_text(file)
  opened = json.try_decode<Variant>(text else "")
    else return refuse(file, "isn’t a strip that this page saved")
  desk.add_variant(opened)
}

fn refuse(file: File, why: Str) { toasts.show("“{Files.name(file)}” {why}.", kind: :error) }
