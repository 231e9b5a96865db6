// The steps of a tuning, and which of them lean on a note that nobody has set. A flag is never
// stored. It's worked out from the steps as they stand, so no edit or undo can leave one behind.
import json { Json }
import ./notes { Note }

pub data Pair is Json { from: Note, to: Note } where from != to

pub type Action = tune(Pair) | check(Pair) | remind(Note)
pub Action is Json

// Where a label was dragged to, in micrometers: to the right of the middle of its notes, and above
// their marks. It's relative so that the label stays with its notes on any keyboard.
pub data Pin is Json { across: i32, up: i32 }

// Any more than this wouldn't fit on a label.
pub const max_wording = 100

pub type Wording = Text where it.char_count() <= max_wording

pub data Step is Json { key id: Int, action: Action, wording: Wording = "", pin: Pin? = none }

// What's said of a step that needs a note that isn't set. A check that lacks only test notes has a
// remark, and any other such step has a flag.
pub type Notice = flag(Note) | remark(Note)

// The note that a flag names, if this is one.
pub fn flag_in(notice: Notice?) -> Note? {
  if notice is some(:flag(note)) { note } else { none }
}

pub fn remark_in(notice: Notice?) -> Note? {
  if notice is some(:remark(note)) { note } else { none }
}

pub fn Action.pair(self) -> Pair? {
  match self {
    :tune(pair) | :check(pair) => pair
    :remind(_) => none
  }
}

// The two notes that a step's arc joins. A reminder stands on one.
pub fn Action.ends(self) -> (Note, Note) {
  match self {
    :tune(pair) | :check(pair) => (pair.from, pair.to)
    :remind(note) => (note, note)
  }
}

pub fn Step.sets(self, note: Note) -> Bool { @action is :tune(pair) and pair.to == note }

fn is_set(note: Note, reference: Note, done: [Step]) -> Bool {
  note == reference or done.any(step => step.sets(note))
}

// Only a check can use a test note as it is. A note that was tuned from one would be as far out.
fn notice_for(action: Action, reference: Note, test_notes: Set<Note>, done: [Step]) -> Notice? {
  pair = try action.pair()
  lacks_from = not is_set(pair.from, reference, done)
  if action is :tune(_) {
    return if lacks_from { :flag(pair.from) } else { none }
  }

  lacks_to = not is_set(pair.to, reference, done)
  if lacks_from and not test_notes.has(pair.from) { return :flag(pair.from) }
  if lacks_to and not test_notes.has(pair.to) { return :flag(pair.to) }
  if lacks_from { return :remark(pair.from) }
  if lacks_to { :remark(pair.to) } else { none }
}

spec fn was_set_before(steps: [Step], reference: Note, at: Int, note: Note) -> Bool {
  note == reference or any earlier in 0..min(at, steps.size) {
    steps[earlier].action is :tune(pair) and pair.to == note
  }
}

// The note that a step's flag has to name, if it has to have one. A check that lacks both of its
// notes names the first, and never lacks a test note.
pub spec fn is_right_flag(
  steps: [Step],
  reference: Note,
  test_notes: Set<Note>,
  at: Size,
  flag: Note?,
) -> Bool {
  step = steps.get(at) else return false
  match step.action {
    :tune(pair) if not was_set_before(steps, reference, at, pair.from) => flag == pair.from
    :check(pair)
      if not (test_notes.has(pair.from) or was_set_before(steps, reference, at, pair.from)) =>
        flag == pair.from
    :check(pair)
      if not (test_notes.has(pair.to) or was_set_before(steps, reference, at, pair.to)) =>
        flag == pair.to
    else => flag is none
  }
}

// The note that a step's remark has to name, if it has to have one. It's the note that the step
// would be flagged for if no note were marked, so long as the marks leave it with no flag.
pub spec fn is_right_remark(
  steps: [Step],
  reference: Note,
  test_notes: Set<Note>,
  at: Size,
  remark: Note?,
) -> Bool {
  step = steps.get(at) else return false
  match step.action {
    :check(_) if not is_right_flag(steps, reference, test_notes, at, none) => remark is none
    :check(pair) if not was_set_before(steps, reference, at, pair.from) => remark == pair.from
    :check(pair) if not was_set_before(steps, reference, at, pair.to) => remark == pair.to
    else => remark is none
  }
}

// Each step's flag or remark, if it has one.
pub fn notices(steps: [Step], reference: Note, test_notes: Set<Note>) -> List<Notice?> {
  claim result.size == steps.size
  claim every at in 0..steps.size {
    is_right_flag(steps, reference, test_notes, at, flag_in(result[at]))
  }

  claim every at in 0..steps.size {
    is_right_remark(steps, reference, test_notes, at, remark_in(result[at]))
  }

  List.filled_by(steps.size, at => notice_for(steps[at].action, reference, test_notes, steps[..at]))
}

// Whether a note is in tune once an apprentice has followed these steps to the letter, on a piano
// where only the reference note was right. A note is only as good as the one it was last tuned
// from.
spec fn ends_in_tune(steps: [Step], reference: Note, note: Note) -> Bool {
  last = steps.last() else return note == reference
  source = if last.action is :tune(pair) and pair.to == note { pair.from } else { note }
  ends_in_tune(steps[..steps.size - 1], reference, source)
}

// A strip with no flags never leaves a note that it tunes out of tune with the fork, whichever
// notes are marked as test notes.
pub proof fn no_flags_means_in_tune(
  steps: [Step],
  reference: Note,
  test_notes: Set<Note>,
  done: Size,
  note: Note,
) {
  require done <= steps.size
  require notices(steps, reference, test_notes).all(notice => flag_in(notice) is none)
  require was_set_before(steps, reference, done, note)
  claim ends_in_tune(steps[..done], reference, note)

  if done == 0 { return }
  source = if steps[done - 1].action is :tune(pair) and pair.to == note { pair.from } else { note }
  no_flags_means_in_tune(steps, reference, test_notes, done - 1, source)
}
