import json
import random
import test_tabs { BrowserTab, TestFile, css, open_tab, role }
import ../helpers {
  add_variant, change_variant, enter_in, in_one_stage, on_strip, open_a_file, open_empty, open_with,
  play, step_row, variant_names,
}
import ../rules/book { Book }
import ../rules/variant { Variant }

with test_tabs

test "a copy is changed without changing its original" {
  tab = open_empty()
  play(tab, "A4 F4")
  add_variant(tab, "Copy of this one")
  enter_in(tab, "Pitch in hertz", "415")
  change_variant(tab, "Rename…")
  enter_in(tab, "Name", "Baroque")
  tab.reload()
  expect variant_names(tab) == ["Lesson", "Baroque"]
  expect on_strip(tab, "headline") == ["13.1 wide"]
  tab.click(role(:tab, "Lesson"))
  expect on_strip(tab, "headline") == ["13.9 wide"]
}

test "what's half done in one variant doesn't land in another" {
  tab = open_empty()
  add_variant(tab, "Blank strip")
  play(tab, "A4")
  tab.type("Pitch in hertz", "442")
  tab.click(role(:tab, "Lesson"))
  play(tab, "A3")
  expect on_strip(tab, "subject") == [] and tab.value("Pitch in hertz") == "440"
  tab.click(role(:tab, "Blank strip"))
  expect tab.value("Pitch in hertz") == "442"
}

fn agree(tab: BrowserTab) { tab.click(css("dialog button", text: "Delete")) }

fn delete_variant(tab: BrowserTab) {
  change_variant(tab, "Delete")
  agree(tab)
}

test "a deleted variant comes back with undo, and the last one can't be deleted" {
  tab = open_empty()
  add_variant(tab, "Copy of this one")
  delete_variant(tab)
  tab.click("This variant")
  expect variant_names(tab) == ["Lesson"] and tab.is_disabled("Delete")
  tab.press("escape")
  tab.click("Undo")
  expect variant_names(tab) == ["Lesson", "Lesson 2"]
}

test "an undo that goes to another variant lets the selection go" {
  tab = open_tab("/")
  add_variant(tab, "Ladder of thirds")
  tab.click(step_row(2))
  expect tab.is_visible(css(".inspector"))
  tab.click("Undo")
  expect not tab.is_visible(css(".inspector"))
}

test "a name that's meant for a variant that another tab deletes doesn't land on the next" {
  set_time_limit(120s)
  tab = open_empty()
  add_variant(tab, "Blank strip")
  tab.click(role(:tab, "Lesson"))
  change_variant(tab, "Rename…")
  tab.type("Name", "Monday")
  other = open_tab("/")
  delete_variant(other)
  tab.click("Rename")
  expect variant_names(tab) == ["Blank strip"]
}

fn reminder_at(note: Name) -> Variant { in_one_stage(note, name: note) }

test "whichever variant is deleted, the editor starts afresh on the one that's then open" {
  set_time_limit(180s)
  variants: List<Variant> = [reminder_at("A2"), reminder_at("A6"), reminder_at("A3")]
  tab = open_with(Book { variants, open: each(0..3) })
  for button in [step_row(1), "This variant", "Rename…"] { tab.click(button) }
  other = open_tab("/")
  delete_variant(other)
  other.reload()
  expect tab.bounding_box(css("#key-1")).x == other.bounding_box(css("#key-1")).x
  expect other.texts(css(".standing .strip-title")) == [tab.value("Name")]
  expect tab.count(css(".inspector")) == 0
}

fn shown_name(tab: BrowserTab) -> Text { tab.texts(css(".standing .strip-title"))[0] }

test "Undo and Redo of a new step both show its variant, though another was open" {
  variants = ["First", "Second"].map(name => in_one_stage("A4>A3", name: name))
  tab = open_with(Book { variants })
  play(tab, "A3 D4")
  tab.click(role(:tab, "Second"))
  tab.click("Undo")
  expect shown_name(tab) == "First" and on_strip(tab, "headline") == ["pure"]
  tab.click("Redo")
  expect shown_name(tab) == "First"
  expect on_strip(tab, "headline") == ["pure", "1.0 wide"]
  tab.click(role(:tab, "Second"))
  expect on_strip(tab, "headline") == ["pure"]
}

// The row of variants, and the title, the tuning and the steps of the one that's shown.
data Sight { names: List<Text>, strip: List<Text> }

fn look(tab: BrowserTab) -> Sight {
  strip = tab.texts(css(".standing :is(.strip-title, .strip-tuning, .subject)"))
  Sight { names: variant_names(tab), strip }
}

type Edit = add_step | retune | rename | add | delete

data Change { kind: Edit, before: Sight, after: Sight }

fn open_any(tab: BrowserTab, edit dice: random.Rng) {
  names = variant_names(tab)
  tab.click(role(:tab, names[dice.below(names.size)]))
}

fn make_edit(tab: BrowserTab, kind: Edit) -> Change {
  before = look(tab)
  match kind {
    :add_step => play(tab, "A3 D4")
    :retune => enter_in(tab, "Pitch in hertz", "415")
    :rename => {
      change_variant(tab, "Rename…")
      enter_in(tab, "Name", "Monday")
    }
    :add => add_variant(tab, "Copy of this one")
    :delete => delete_variant(tab)
  }

  Change { kind, before, after: look(tab) }
}

test "Undo and Redo show any variant that they change or bring back, whichever she has opened" {
  set_time_limit(240s)
  tab = open_with(Book { variants: [reminder_at("A3"), reminder_at("C4"), reminder_at("E4")] })
  var dice = random.new(each(1, 2, 3)), kinds: List<Edit> = Edit.all, changes = List<Change>()
  dice.shuffle(edit kinds)
  for kind in kinds {
    open_any(tab, edit dice)
    changes.push(make_edit(tab, kind))
  }

  // The second round undoes what was redone.
  for _ in 0..2 {
    for change in reverse changes {
      open_any(tab, edit dice)
      tab.click("Undo")
      expect variant_names(tab) == change.before.names
      if change.kind != :add { expect look(tab) == change.before }
    }

    for change in changes {
      open_any(tab, edit dice)
      tab.click("Redo")
      expect variant_names(tab) == change.after.names
      if change.kind != :delete { expect look(tab) == change.after }
    }
  }
}

const starter = "Fourths and fifths"

test "a blank name is refused and a padded one trimmed, and a file with none is untitled" {
  set_time_limit(120s)
  tab = open_tab("/")
  change_variant(tab, "Rename…")
  enter_in(tab, "Name", "   ")
  expect tab.is_disabled("Rename") and tab.is_visible(css("dialog"))
  expect variant_names(tab) == [starter]
  enter_in(tab, "Name", "   Monday  ")
  nameless = json.encode(in_one_stage("C4", name: ""))
  for _ in 0..2 {
    open_a_file(tab, TestFile { name: "nameless.json", body: nameless.bytes })
  }

  expect variant_names(tab) == ["Monday", "Untitled", "Untitled 2"]
  change_variant(tab, "Delete")
  for words in ["Delete “Untitled 2”?", "It has 1 step."] {
    expect tab.has_text(css("dialog"), words)
  }
}

fn ask_to_delete_monday() -> BrowserTab {
  tab = open_tab("/")
  add_variant(tab, "Copy of this one")
  change_variant(tab, "Rename…")
  enter_in(tab, "Name", "Monday")
  change_variant(tab, "Delete")
  tab
}

test "deleting a variant asks first, and Cancel, Escape or a hasty Enter changes nothing" {
  set_time_limit(120s)
  tab = ask_to_delete_monday()
  for words in [
    "Delete “Monday”?",
    "It has 17 steps.",
    "Undo can’t bring it back after the page is reloaded, closed or used in another tab.",
  ] {
    expect tab.has_text(css("dialog"), words)
  }

  expect tab.is_focused("Cancel")
  way = each("Cancel", "escape", "enter")
  if way == "Cancel" { tab.click(way) } else { tab.press(way) }
  expect variant_names(tab) == [starter, "Monday"] and not tab.is_visible(css("dialog"))
  tab.click("Undo")
  expect variant_names(tab) == [starter, "{starter} 2"]
}

test "once she agrees, the variant goes with no promise, and one Undo brings it back whole" {
  set_time_limit(120s)
  tab = ask_to_delete_monday()
  before = tab.stored(:unsent, "tuning-strips")
  agree(tab)
  expect variant_names(tab) == [starter] and tab.is_visible("Deleted “Monday”.")
  tab.click("Undo")
  expect shown_name(tab) == "Monday" and tab.stored(:unsent, "tuning-strips") == before
}

test "the variant that was named goes, though another tab has opened the starter since" {
  set_time_limit(120s)
  tab = ask_to_delete_monday()
  other = open_tab("/")
  other.click(role(:tab, starter))
  expect tab.has_text(css("dialog"), "Monday")
  agree(tab)
  expect variant_names(tab) == [starter] and variant_names(other) == [starter]
}

test "whatever another tab saves while she's asked, no variant goes but the one that was named" {
  set_time_limit(240s)
  (a, named, c, new) = (reminder_at("A3"), reminder_at("C4"), reminder_at("E4"), reminder_at("G4"))
  var namesake = new
  namesake.rename(named.name)
  books: List<Book> = [
    Book { variants: [a, named, c], open: 0 },
    Book { variants: [a, named, c], open: 2 },
    Book { variants: [named, c], open: 1 },
    Book { variants: [a, c], open: 1 },
    Book { variants: [new, a, named, c], open: 1 },
    Book { variants: [a, namesake, c], open: 1 },
    Book { variants: [named], open: 0 },
  ]

  // A tab that's frozen doesn't hear of the save.
  (meanwhile, is_heard) = (books[each(0..7)], each(true, false))
  tab = open_with(Book { variants: [a, named, c], open: 1 })
  change_variant(tab, "Delete")
  tab.store(:unsent, "tuning-strips", json.encode(meanwhile), is_heard: is_heard)
  agree(tab)
  left = json.decode<Book>(tab.stored(:unsent, "tuning-strips") else "")
  if meanwhile.variants == [a, named, c] {
    expect left.variants == [a, c] and left.variant() == meanwhile.variant()
    expect tab.is_visible("Deleted “C4”.")
  } else {
    expect left == meanwhile and tab.screen().contains("“C4” wasn’t deleted")
  }
}

test "the question shows the whole of a long name on a phone" {
  set_time_limit(120s)
  tab = open_with(Book { variants: [Variant("W".repeat(48)), Variant("Other")] })
  tab.resize(320, 320)
  change_variant(tab, "Delete")
  expect not tab.overflows_horizontally(css("dialog"))
}
