// What goes to the printer.
import ./layout { Strip }

// The strips of every stage, or just of the chosen one. An empty stage prints nothing, but a
// variant with no steps prints one blank strip.
pub fn strips(all: [Strip], chosen: Size?) -> List<Strip> {
  spec has_steps = any strip in all { strip.figures.size > 0 }
  claim if has_steps {
    identical(
      result,
      all.filter(strip => strip.figures.size > 0 and (chosen else strip.stage) == strip.stage),
    )
  }

  claim if not has_steps and chosen is none { result.size == min(1, all.size) }

  if all.all(strip => strip.figures.is_empty()) {
    return all.filter(strip => chosen is none or strip.stage == chosen).first_items(1)
  }

  all.filter(strip => (chosen is none or strip.stage == chosen) and not strip.figures.is_empty())
}
