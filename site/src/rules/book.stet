// Everything that the page saves: the keyboard, the variants, and how they're printed.
import json { Json }
import ./entries { Unit }
import ./keyboard { Keyboard }
import ./starters { Starter }
import ./variant { Variant }

pub data Book is Json {
  keyboard: Keyboard = Keyboard {},
  variants: List<Variant>,
  open: Size = 0,
  unit: Unit = :millimeters,
} where open < variants.size

pub fn Book.new() -> Book { Book { variants: [Starter.circle.variant()] } }

pub fn Book.variant(self) -> Variant { @variants[@open] }

pub fn Book.change_variant(edit self, make_change: pure fn(edit Variant)) {
  make_change(edit @variants[@open])
}
