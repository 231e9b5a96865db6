// Steps that many page tests take.
import json
import test_tabs { BrowserTab, css, open_blank_tab, role }
import ./rules/book { Book }
import ./rules/notes
import ./rules/variant { Variant }

pub fn open_with(book: Book) -> BrowserTab {
  tab = open_blank_tab()
  tab.store(:local, "tuning-strips", json.encode(book))
  tab.visit("/")
  tab
}

pub fn open_empty() -> BrowserTab { open_with(Book { variants: [Variant("Lesson")] }) }

pub fn piano_key(name: Str) -> Text { css("#key-{notes.named(name)}") }

// Clicks each of some keys, such as "A4 A3".
pub fn play(tab: BrowserTab, names: Str) {
  for name in names.words() { tab.click(piano_key(name)) }
}

// One part of every label on the editor's strip, such as its "headline".
pub fn on_strip(tab: BrowserTab, part: Str) -> List<Text> {
  tab.texts(css(".standing .label .{part}"))
}

pub fn step_row(number: Int) -> Text { css(".step[data-step='{number}']") }

pub fn enter_in(tab: BrowserTab, field: Str, text: Str) {
  tab.type(field, text)
  tab.press("enter")
}

pub fn add_variant(tab: BrowserTab, choice: Str) {
  tab.click("New variant")
  tab.click(role(:menuitem, choice))
}

pub fn variant_names(tab: BrowserTab) -> List<Text> { tab.texts(css(".variant-bar [role=tab]")) }

// The flags on the keys of some drawings of a strip, from the bass up, such as "C4 2+".
pub fn key_flags(tab: BrowserTab, drawing: Str) -> List<Text> {
  names = tab.texts(css("{drawing} .key-mark:has(.key-flag) > text:not(.set-by)"))
  flags = tab.texts(css("{drawing} .key-flag"))
  List.filled_by(flags.size, at => "{names[at]} {flags[at]}")
}
