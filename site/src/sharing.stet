// Saves a variant as a file, and opens one.
import browser
import widgets/toasts
import ./desk
import ./rules/strip_file

pub fn save_file() {
  title = desk.variant.title()
  if strip_file.write(desk.variant) is some(text) {
    Files.download(File([text], "{title}.strip.json"))
  } else {
    room = "{strip_file.max_steps.with_commas()} steps in {strip_file.max_stages} stages"
    toasts.show(
      "“{title}” is too large to save as a file. There’s room for {room}.",
      kind: :error,
      duration: 10s,
    )
  }
}

pub action open_file(file: File) {
  queue if running

  reading: strip_file.Reading = if Files.size(file) > strip_file.max_bytes {
    :too_large
  } else {
    strip_file.read(await Files.read_text(file) else "")
  }

  match reading {
    :opened(variant) => desk.add_variant(variant)
    :too_large => refuse(file, "is too large to be a strip")
    :not_a_strip => refuse(file, "isn’t a strip that this page saved")
  }
}

fn refuse(file: File, why: Str) { toasts.show("“{Files.name(file)}” {why}.", kind: :error) }
