// Finds the steps that Print warns of, besides those that are flagged.
import ./keyboard { Keyboard }
import ./layout { Strip, lay_out, steps_are_on_one_strip }
import ./placing
import ./variant { Variant }

// The numbers of the steps whose labels lie on one another.
pub fn crowded(strip: Strip) -> List<Int> {
  // No rate or flag is hidden under another label without a warning.
  claim every at, figure in strip.figures {
    every other_at, other in strip.figures {
      if other_at != at and placing.overlap(figure.label, other.label) {
        result.has(figure.caption.number)
      }
    }
  }

  frames = strip.figures.map(figure => figure.label)
  var numbers = List<Int>()
  for at, figure in strip.figures {
    if placing.is_covered(frames, at) { numbers.push(figure.caption.number) }
  }

  numbers
}

// The numbers of the steps that name a key above the piano's top one.
pub fn past_the_end(strip: Strip) -> List<Int> {
  claim every figure in strip.figures {
    if figure.from_x > strip.keyboard.width or figure.to_x > strip.keyboard.width {
      result.has(figure.caption.number)
    }
  }

  strip.figures
    .filter(figure => max(figure.from_x, figure.to_x) > strip.keyboard.width)
    .map(figure => figure.caption.number)
}

pub proof fn missing_keys_are_reported(variant: Variant, keyboard: Keyboard, at: Size) {
  require at < variant.steps.size and keyboard.compass == :to_a7
  require lay_out(variant, keyboard) returns _

  spec ends = variant.steps[at].action.ends()
  spec strip = lay_out(variant, keyboard)[variant.stage_of(at)]

  claim if ends.0 > 85 or ends.1 > 85 { past_the_end(strip).has(at + 1) }

  steps_are_on_one_strip(variant, keyboard, at)
  figure = strip.figures[at - variant.stages[variant.stage_of(at)].start]
  prove strip.keyboard == keyboard and figure.caption.number == at + 1
  prove if ends.0 > 85 { figure.from_x > keyboard.width }
  prove if ends.1 > 85 { figure.to_x > keyboard.width }
}
