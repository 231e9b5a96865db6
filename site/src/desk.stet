// The tuner's saved work, what follows from it, and its history.
import storage
import extra/undo
import ./rules/book { Book }
import ./rules/layout
import ./rules/variant { Variant }

// The page's first versions saved here. It's only read, and stands in until the first change.
live older = storage.slot("tuning-strips", Book())

// This area outlasts a crash. Undo would erase what another tab has saved, so its history starts
// over then.
live saved =
  storage.slot("tuning-strips", @older.value, area: :unsent, on.outside_change: forget_history())

var history = undo.History<Book>.new()

// The field that the last change was typed in, if it was.
var typing_in: Text? = none

pub live work = @saved.value
pub live variant = @work.variant()
pub live keyboard = @work.keyboard
pub live strips = layout.lay_out(@variant, @keyboard)
pub live can_undo = @history.can_undo()
pub live can_redo = @history.can_redo()
pub live is_unreadable = @saved.is_unreadable or (@saved.found is none and @older.is_unreadable)

// Saves a change as a step that can be undone. A run of changes from one `field` is a single step.
// Returns false if it changed nothing.
pub fn change(make_change: pure fn(edit Book), field: Text? = none) -> ignorable Bool {
  before = @saved.change(it => {
    was = copy it
    make_change(edit it)
    was
  })

  if before == @work { return false }
  if field is none or field != @typing_in { @history.record(before) }
  @typing_in = field
  true
}

pub fn change_variant(make_change: pure fn(edit Variant), field: Text? = none) {
  change(it => it.change_variant(make_change), field: field)
}

pub fn add_variant(added: Variant) { change(it => it = it.with_added(added)) }

// Looking at another variant isn't a step to undo.
pub fn open_variant(at: Size) {
  @saved.change(it => if at < it.variants.size { it.open = at })
}

pub fn stop_typing() { @typing_in = none }

// Opens the variant that changes, and returns those of its stages that do. The history has
// whichever variant was open at the time, which may be another.
fn restore(version: Book) -> List<Size> {
  opened = version.open_at_change_from(@work)
  changed = opened.stages_changed_from(@work)
  @saved.set(opened)
  changed
}

pub fn go_back() -> List<Size> {
  stop_typing()
  var earlier = copy @work
  if @history.undo(edit earlier) { restore(earlier) } else { [] }
}

pub fn go_forward() -> List<Size> {
  stop_typing()
  var later = copy @work
  if @history.redo(edit later) { restore(later) } else { [] }
}

fn forget_history() {
  @history.clear()
  stop_typing()
}
