// Sets variants beside each other.
import ./extent
import ./layout { Strip }
import ./notes { Span }
import ./sequence { Step }
import ./variant { Variant }

// An interval is the same one whichever of its notes is tuned.
fn interval_of(step: Step) -> Span? {
  pair = try step.action.pair()
  Span { first: min(pair.from, pair.to), last: max(pair.from, pair.to) }
}

// Every interval that any variant uses. Those of one size are together, from the bass up, which is
// the order in which their rates should rise.
pub fn intervals(variants: [Variant]) -> List<Span> {
  var found = List<Span>()
  for variant in variants {
    for interval in variant.steps.filter_map(interval_of) {
      if not found.has(interval) { found.push(interval) }
    }
  }

  found.sorted_by(interval => (interval.last - interval.first, interval.first))
}

// The numbers of the steps that tune or check an interval.
pub fn steps_using(variant: Variant, interval: Span) -> List<Int> {
  var numbers = List<Int>()
  for at, step in variant.steps {
    if interval_of(step) == interval { numbers.push(at + 1) }
  }

  numbers
}

// The keys that take in all of these strips, so that they can be drawn to one scale.
pub fn common_keys(strips: [Strip]) -> Span? {
  spans = strips.map(strip => extent.used_keys(strip))
  Span {
    first: try spans.map(span => span.first).min(),
    last: try spans.map(span => span.last).max(),
  }
}
