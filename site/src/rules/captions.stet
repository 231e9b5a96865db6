// What is said about each step. The list and the strip both read from here, so they can't disagree.
import ./beats { Beat }
import ./notes { Note }
import ./sequence { Action, Notice, Step }
import ./tuning { Tuning }
import ./variant { Variant }

pub data Caption { number: Int, step: Step, beat: Beat?, notice: Notice? }

// The note that the step's flag names, if it has one.
pub fn Caption.flag(self) -> Note? { sequence.flag_in(@notice) }

pub fn Caption.remark(self) -> Note? { sequence.remark_in(@notice) }

pub fn of(variant: Variant) -> List<Caption> {
  claim result.size == variant.steps.size
  claim every at in 0..result.size {
    result[at].number == at + 1 and result[at].step == variant.steps[at]
  }

  // A tuning step or a check is flagged just when it needs a note that's neither the fork's nor
  // tuned earlier, and the flag names that note. A check has a remark for a test note instead.
  spec fork = variant.tuning.reference.fork.note
  claim every at in 0..result.size {
    sequence.is_right_flag(variant.steps, fork, variant.test_notes, at, result[at].flag())
  }

  claim every at in 0..result.size {
    sequence.is_right_remark(variant.steps, fork, variant.test_notes, at, result[at].remark())
  }

  // Each beat is that of the step's own two notes, in the tuning that the variant has now.
  claim every at in 0..result.size {
    match variant.steps[at].action {
      :tune(pair) | :check(pair) =>
        identical(result[at].beat, some(beats.between(variant.tuning, pair.from, pair.to)))
      :remind(_) => result[at].beat is none
    }
  }

  notices = variant.notices()
  List.filled_by(variant.steps.size, at => {
    step = variant.steps[at]
    Caption { number: at + 1, step, beat: beat_of(step, variant.tuning), notice: notices[at] }
  })
}

// The caption that a step would have if it were the only one, with no test notes.
pub fn alone(action: Action, tuning: Tuning) -> Caption {
  step = Step { id: 1, action }
  notices = sequence.notices([step], tuning.reference.fork.note, Set())
  Caption { number: 1, step, beat: beat_of(step, tuning), notice: notices[0] }
}

fn beat_of(step: Step, tuning: Tuning) -> Beat? {
  step.action.pair().map(pair => beats.between(tuning, pair.from, pair.to))
}

// Dividing or joining stages never changes any step's number, rate, wording, flag or remark.
pub proof fn stages_change_no_caption(before: Variant, after: Variant, at: Size) {
  require after.steps == before.steps and after.tuning == before.tuning and at < before.steps.size
  require after.test_notes == before.test_notes

  claim identical(of(after)[at], of(before)[at])
}

// Marking or unmarking a test note never changes any step's number, rate or wording, nor the flag
// of any step but a check.
pub proof fn test_notes_change_only_checks_flags(before: Variant, after: Variant, at: Size) {
  require after.steps == before.steps and after.tuning == before.tuning and at < before.steps.size

  spec (was, now) = (of(before)[at], of(after)[at])

  claim now.number == was.number and now.step == was.step and identical(now.beat, was.beat)
  claim if was.step.action is not :check(_) { identical(now, was) }
}

// No mark hides a note that isn't set. A step that would be flagged without the marks has a flag or
// a remark, and never both. Any other step has neither, and only a marked note is remarked on.
pub proof fn test_notes_hide_nothing(unmarked: Variant, marked: Variant, at: Size) {
  require marked.steps == unmarked.steps and marked.tuning == unmarked.tuning
  require unmarked.test_notes.is_empty() and at < unmarked.steps.size

  spec (was, now) = (of(unmarked)[at], of(marked)[at])

  claim was.remark() is none
  claim (was.flag() is none) == (now.flag() is none and now.remark() is none)
  claim if now.remark() is some(note) { now.flag() is none and marked.test_notes.has(note) }
}

// Such as "A3 → D4", "check F3 – A3" or "at A4".
pub fn Caption.subject(self) -> Text {
  match @step.action {
    :tune(pair) => "{notes.name(pair.from)} → {notes.name(pair.to)}"
    :check(pair) => "check {notes.name(pair.from)} – {notes.name(pair.to)}"
    :remind(note) => "at {notes.name(note)}"
  }
}

// Such as "Tune" and "A3 → D4".
pub fn Caption.kind_and_notes(self) -> (Text, Text) {
  match @step.action {
    :tune(pair) => ("Tune", "{notes.name(pair.from)} → {notes.name(pair.to)}")
    :check(pair) => ("Check", "{notes.name(pair.from)} with {notes.name(pair.to)}")
    :remind(note) => ("Reminder", "at {notes.name(note)}")
  }
}

pub fn Caption.instruction(self) -> Text {
  match @step.action {
    :tune(pair) => "Tune {notes.name(pair.to)} from {notes.name(pair.from)}"
    :check(pair) => "Check {notes.name(pair.from)} with {notes.name(pair.to)}"
    :remind(note) => "Reminder at {notes.name(note)}"
  }
}

pub fn Caption.headline(self) -> Text {
  claim if @beat is some(beat) { result == beat.label() }

  @beat?.label() else "Reminder"
}

// The words of a flag or a remark. They have a line to themselves, below any wording.
pub fn Caption.notice_line(self) -> Text? {
  claim (result is none) == (@notice is none)
  claim if @flag() is some(note) and result is some(words) { words.starts_with(notes.name(note)) }
  claim if @remark() is some(note) { result == "test note {notes.name(note)}" }

  match try @notice {
    :flag(note) => "{notes.name(note)} isn’t set yet"
    :remark(note) => "test note {notes.name(note)}"
  }
}

// Such as "step 3" or "steps 3, 7".
pub fn step_numbers(numbers: [Int]) -> Text {
  noun = if numbers.size == 1 { "step" } else { "steps" }
  "{noun} {numbers.map(number => "{number}").join(", ")}"
}
