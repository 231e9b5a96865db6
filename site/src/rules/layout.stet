// Lays each stage of a variant out as a strip. Lengths are in micrometers. x runs along the
// keyboard from the left edge of A0, and y runs down from the top of the strip.
import ./captions
import ./key_marks { KeyNumber }
import ./keyboard { Keyboard, mm }
import ./labels { Figure, draws }
import ./notes
import ./variant { Variant }

pub const face_height = 128 * mm
pub const foot_height = 26 * mm

// Nothing is written nearer than this to a strip's ends.
pub const edge_padding = 4 * mm

pub data Strip {
  keyboard: Keyboard,
  title: Text,
  stage: Size,
  stage_title: Text,
  tuning: Text,
  fork: notes.Note,
  figures: List<Figure>,
  // These go from A0 up.
  key_numbers: List<KeyNumber?>,
}

// The same strip with one step's label moved.
pub fn Strip.nudged(self, id: Int, across: Int, down: Int) -> Strip {
  var moved = self
  if edit moved.figures.first_where(it => it.caption.step.id == id) is some(figure) {
    figure.nudge(across, down, @keyboard)
  }

  moved
}

pub fn Strip.figure(self, id: Int?) -> Figure? {
  @figures.first_where(it => it.caption.step.id == id)
}

// One strip for each stage, in order.
pub fn lay_out(variant: Variant, keyboard: Keyboard) -> List<Strip> {
  claim result.size == variant.stages.size

  // Each strip names the stage, the keyboard and the tuning that it was worked out from.
  claim every stage, strip in result {
    strip.stage == stage
      and strip.stage_title == variant.stage_title(stage)
      and strip.keyboard == keyboard
      and strip.tuning == variant.tuning.summary()
      and strip.fork == variant.tuning.reference.fork.note
  }

  // It has just its own stage's steps, each with its caption from the whole sequence.
  claim every stage, strip in result {
    strip.figures.size == variant.steps_in(stage).size and every at, figure in strip.figures {
      draws(figure, captions.of(variant)[variant.stages[stage].start + at], keyboard)
    }
  }

  // Each key has the number of the step that sets it, in this stage or else in an earlier one.
  claim every stage, strip in result {
    every note: notes.Note {
      key_marks.is_right_number(
        variant.steps,
        variant.stages[stage].start,
        variant.end_of(stage),
        note,
        strip.key_number(note),
      )
    }
  }

  said = captions.of(variant)
  List.filled_by(variant.stages.size, stage => {
    (start, end) = (variant.stages[stage].start, variant.end_of(stage))
    Strip {
      keyboard,
      title: variant.title(),
      stage,
      stage_title: variant.stage_title(stage),
      tuning: variant.tuning.summary(),
      fork: variant.tuning.reference.fork.note,
      figures: labels.place_figures(said[start..end], keyboard),
      key_numbers: key_marks.numbers(variant.steps, start, end),
    }
  })
}

// The numbers of the steps that have a flag.
pub fn Strip.flagged(self) -> List<Int> {
  claim result.size == @figures.count(figure => figure.caption.flag() is not none)
  claim every figure in @figures {
    if figure.caption.flag() is not none { result.has(figure.caption.number) }
  }

  @figures.filter(figure => figure.caption.flag() is not none).map(figure => figure.caption.number)
}

pub fn Strip.key_number(self, note: notes.Note) -> KeyNumber? { @key_numbers[note - 1] }

// Such as "Lesson · Stage 2 of 3 · Sharps".
pub fn Strip.whole_title(self) -> Text {
  if @stage_title.is_empty() { @title } else { "{@title} · {@stage_title}" }
}

// Each step is on its own stage's strip, once, and on no other.
pub proof fn steps_are_on_one_strip(variant: Variant, keyboard: Keyboard, at: Size) {
  require at < variant.steps.size
  require lay_out(variant, keyboard) returns _

  spec strips = lay_out(variant, keyboard)
  spec own = variant.stage_of(at)
  spec place = at - variant.stages[own].start

  claim own < strips.size and 0 <= place < strips[own].figures.size
  claim draws(strips[own].figures[place], captions.of(variant)[at], keyboard)
  claim strips[own].figures[place].caption.step == variant.steps[at]
  claim strips[own].figures[place].caption.number == at + 1
  claim every stage, strip in strips {
    every other, figure in strip.figures {
      if figure.caption.step.id == variant.steps[at].id { stage == own and other == place }
    }
  }

  prove variant.stages[own].start <= at < variant.end_of(own)
}
