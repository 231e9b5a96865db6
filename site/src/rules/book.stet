// Everything that the page saves: the keyboard, the variants, and how they're printed.
import json { Json }
import ./entries { Unit }
import ./keyboard { Keyboard }
import ./sheets { Paper }
import ./starters { Starter }
import ./variant { Variant }

pub data Book is Json {
  keyboard: Keyboard = Keyboard {},
  variants: List<Variant>,
  open: Size = 0,
  unit: Unit = :millimeters,
  paper: Paper = :a4,
  prints_every_key: Bool = false,
  lists_steps: Bool = false,
} where open < variants.size

pub fn Book.new() -> Book { Book { variants: [Starter.circle.variant()] } }

pub fn Book.variant(self) -> Variant { @variants[@open] }

pub fn Book.change_variant(edit self, make_change: pure fn(edit Variant)) {
  make_change(edit @variants[@open])
}

fn Book.unused_name(self, wanted: Str) -> Text {
  var name: Text = wanted, number = 1
  while @variants.any(other => other.title() == name) {
    number += 1
    suffix = " {number}"
    name = "{wanted.first_chars(variant.max_name - suffix.size)}{suffix}"
  }

  name
}

spec fn Book.has_settings_of(self, other: Book) -> Bool {
  @keyboard == other.keyboard
    and @unit == other.unit
    and @paper == other.paper
    and @prints_every_key == other.prints_every_key
    and @lists_steps == other.lists_steps
}

// The new variant is opened, and is numbered if another has its name.
pub fn Book.with_added(take self, take added: Variant) -> Book {
  claim result.has_settings_of(old self)
  claim result.variants == old @variants + [result.variant()]
  claim result.variant().steps == old added.steps and result.variant().tuning == old added.tuning
  claim result.variant().test_notes == old added.test_notes

  added.rename(@unused_name(added.title()))
  Book { ..self, variants: @variants + [added], open: @variants.size }
}

// Deletes the variant at a position among those that she saw. If they've changed since, it may be
// another's position, so none is deleted. The last variant stays, since the page always shows one.
pub fn Book.without(self, at: Size, seen: [Variant]) -> Book {
  require at < seen.size
  claim result.has_settings_of(self)
  claim if @variants != seen or seen.size == 1 {
    result == self
  } else {
    result.variants == @variants[..at] + @variants[at + 1..]
  }

  claim if @open != at { result.variant() == @variant() }

  if @variants != seen or seen.size == 1 { return self }
  open = if @open < at { @open } else { max(@open - 1, 0) }
  Book { ..self, variants: @variants[..at] + @variants[at + 1..], open }
}

// This book, open at the variant that it changes or brings back if it takes another's place. If it
// changes none, the variant that's open stays so.
pub fn Book.open_at_change_from(self, other: Book) -> Book {
  claim result.has_settings_of(self) and result.variants == @variants
  claim if @variants == other.variants { result.open == other.open }
  claim if @variants != other.variants and @variants.size == other.variants.size {
    result.variant() != other.variants[result.open]
  }

  // A variant that goes can't be shown, and those after it only move.
  if @variants.size < other.variants.size { return self }
  for at, own in @variants {
    if other.variants.get(at) != own { return Book { ..self, open: at } }
  }

  Book { ..self, open: other.open }
}

// The open variant's stages that change, if this book takes another's place.
pub fn Book.stages_changed_from(self, other: Book) -> List<Size> {
  claim if @variants == other.variants { result.is_empty() }

  if @variants.size != other.variants.size { return [] }
  @variant().stages_changed_from(other.variants[@open])
}
