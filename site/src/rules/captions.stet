// What is said about each step. The list and the strip both read from here, so they can't disagree.
import ./beats { Beat }
import ./notes { Note }
import ./sequence { Step }
import ./variant { Variant }

// `unset` is the note that a step is flagged for, and `test_note` the one that it's spared for.
pub data Caption { number: Int, step: Step, beat: Beat?, unset: Note?, test_note: Note? }

pub fn of(variant: Variant) -> List<Caption> {
  claim result.size == variant.steps.size
  claim every at in 0..result.size {
    result[at].number == at + 1 and result[at].step == variant.steps[at]
  }

  // A tuning step or a check is flagged just when it needs a note that's neither the fork's nor
  // tuned earlier, and the flag names that note. A check is spared for a test note, and says so.
  spec fork = variant.tuning.reference.fork.note
  claim every at in 0..result.size {
    sequence.is_right_flag(variant.steps, fork, variant.test_notes, at, result[at].unset)
  }

  claim every at in 0..result.size {
    sequence.is_right_remark(variant.steps, fork, variant.test_notes, at, result[at].test_note)
  }

  // Each beat is that of the step's own two notes, in the tuning that the variant has now.
  claim every at in 0..result.size {
    match variant.steps[at].action {
      :tune(pair) | :check(pair) =>
        identical(result[at].beat, some(beats.between(variant.tuning, pair.from, pair.to)))
      :remind(_) => result[at].beat is none
    }
  }

  (flags, remarks) = (variant.flags(), variant.remarks())
  List.filled_by(variant.steps.size, at => {
    step = variant.steps[at]
    beat = step.action.pair().map(pair => beats.between(variant.tuning, pair.from, pair.to))
    Caption { number: at + 1, step, beat, unset: flags[at], test_note: remarks[at] }
  })
}

// Dividing or joining stages never changes any step's number, rate, wording, flag or remark.
pub proof fn stages_change_no_caption(before: Variant, after: Variant, at: Size) {
  require after.steps == before.steps and after.tuning == before.tuning and at < before.steps.size
  require after.test_notes == before.test_notes

  claim identical(of(after)[at], of(before)[at])
}

// Such as "A3 → D4", "check F3 – A3" or "at A4".
pub fn Caption.subject(self) -> Text {
  match @step.action {
    :tune(pair) => "{notes.name(pair.from)} → {notes.name(pair.to)}"
    :check(pair) => "check {notes.name(pair.from)} – {notes.name(pair.to)}"
    :remind(note) => "at {notes.name(note)}"
  }
}

// Such as "Tune" and "A3 → D4".
pub fn Caption.kind_and_notes(self) -> (Text, Text) {
  match @step.action {
    :tune(pair) => ("Tune", "{notes.name(pair.from)} → {notes.name(pair.to)}")
    :check(pair) => ("Check", "{notes.name(pair.from)} with {notes.name(pair.to)}")
    :remind(note) => ("Reminder", "at {notes.name(note)}")
  }
}

pub fn Caption.instruction(self) -> Text {
  match @step.action {
    :tune(pair) => "Tune {notes.name(pair.to)} from {notes.name(pair.from)}"
    :check(pair) => "Check {notes.name(pair.from)} with {notes.name(pair.to)}"
    :remind(note) => "Reminder at {notes.name(note)}"
  }
}

pub fn Caption.headline(self) -> Text {
  claim if @beat is some(beat) { result == beat.label() }

  @beat?.label() else "Reminder"
}

pub fn Caption.warning(self) -> Text? {
  claim (result is none) == (@unset is none)
  claim if @unset is some(note) and result is some(words) { words.starts_with(notes.name(note)) }

  "{notes.name(try @unset)} isn’t set yet"
}

pub fn Caption.remark(self) -> Text? {
  claim result == @test_note.map(note => "test note {notes.name(note)}")

  "test note {notes.name(try @test_note)}"
}

// Such as "step 3" or "steps 3, 7".
pub fn step_numbers(numbers: [Int]) -> Text {
  noun = if numbers.size == 1 { "step" } else { "steps" }
  "{noun} {numbers.map(number => "{number}").join(", ")}"
}
