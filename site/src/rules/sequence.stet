// The steps of a tuning, and which of them lean on a note that nobody has set. A flag is never
// stored. It's worked out from the steps as they stand, so no edit or undo can leave one behind.
import json { Json }
import ./notes { Note }

pub data Pair is Json { from: Note, to: Note } where from != to

pub type Action = tune(Pair) | check(Pair) | remind(Note)
pub Action is Json

// Where a label was dragged to, in micrometers: to the right of the middle of its notes, and above
// their marks. It's relative so that the label stays with its notes on any keyboard.
pub data Pin is Json { across: i32, up: i32 }

// Any more than this wouldn't fit on a label.
pub const max_wording = 100

pub type Wording = Text where it.char_count() <= max_wording

pub data Step is Json { key id: Int, action: Action, wording: Wording = "", pin: Pin? = none }

pub fn Action.pair(self) -> Pair? {
  match self {
    :tune(pair) | :check(pair) => pair
    :remind(_) => none
  }
}

// The two notes that a step's arc joins. A reminder stands on one.
pub fn Action.ends(self) -> (Note, Note) {
  match self {
    :tune(pair) | :check(pair) => (pair.from, pair.to)
    :remind(note) => (note, note)
  }
}

pub fn Step.sets(self, note: Note) -> Bool { @action is :tune(pair) and pair.to == note }

fn is_set(note: Note, reference: Note, done: [Step]) -> Bool {
  note == reference or done.any(step => step.sets(note))
}

fn unset_note(action: Action, reference: Note, done: [Step]) -> Note? {
  pair = try action.pair()
  if not is_set(pair.from, reference, done) { return pair.from }
  if action is :check(_) and not is_set(pair.to, reference, done) { return pair.to }
  none
}

spec fn was_set_before(steps: [Step], reference: Note, at: Int, note: Note) -> Bool {
  note == reference or any earlier in 0..min(at, steps.size) {
    steps[earlier].action is :tune(pair) and pair.to == note
  }
}

// The note that a step's flag has to name, if it has to have one. A check that lacks both of its
// notes names the first.
pub spec fn is_right_flag(steps: [Step], reference: Note, at: Size, flag: Note?) -> Bool {
  step = steps.get(at) else return false
  match step.action {
    :tune(pair) | :check(pair) if not was_set_before(steps, reference, at, pair.from) =>
      flag == pair.from
    :check(pair) if not was_set_before(steps, reference, at, pair.to) => flag == pair.to
    else => flag is none
  }
}

// For each step, a note that it needs and that nobody has set by then.
pub fn flags(steps: [Step], reference: Note) -> List<Note?> {
  claim result.size == steps.size
  claim every at in 0..steps.size { is_right_flag(steps, reference, at, result[at]) }

  List.filled_by(steps.size, at => unset_note(steps[at].action, reference, steps[..at]))
}

// Whether a note is in tune once an apprentice has followed these steps to the letter, on a piano
// where only the reference note was right. A note is only as good as the one it was last tuned
// from.
spec fn ends_in_tune(steps: [Step], reference: Note, note: Note) -> Bool {
  last = steps.last() else return note == reference
  source = if last.action is :tune(pair) and pair.to == note { pair.from } else { note }
  ends_in_tune(steps[..steps.size - 1], reference, source)
}

// A strip with no flags never leaves a note that it tunes out of tune with the fork.
pub proof fn no_flags_means_in_tune(steps: [Step], reference: Note, done: Size, note: Note) {
  require done <= steps.size and flags(steps, reference).all(flag => flag is none)
  require was_set_before(steps, reference, done, note)
  claim ends_in_tune(steps[..done], reference, note)

  if done == 0 { return }
  source = if steps[done - 1].action is :tune(pair) and pair.to == note { pair.from } else { note }
  no_flags_means_in_tune(steps, reference, done - 1, source)
}
