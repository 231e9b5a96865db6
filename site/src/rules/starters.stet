// Ready-made sequences to begin from.
import ./notes { named }
import ./sequence { Action, Pair }
import ./tuning { Reference, Tuning }
import ./variant { Variant }

pub table Starter | label: Str {
  circle          | "Fourths and fifths"
  thirds          | "Ladder of thirds"
  werckmeister    | "Werckmeister from C"
  blank           | "Blank strip"
}

pub fn Starter.variant(self) -> Variant {
  var made = Variant(@label)
  if self == :werckmeister {
    made.retune(Tuning {
      reference: Reference { fork: :c4, hertz: 263.4 },
      temperament: :werckmeister,
    })
  }

  for line in @lines() { made.append(line.action, wording: line.wording) }

  made
}

data Line { action: Action, wording: Text }

fn tune(from: Str, to: Str, say: Str = "") -> Line {
  Line { action: :tune(Pair { from: named(from), to: named(to) }), wording: say }
}

fn check(from: Str, to: Str, say: Str = "") -> Line {
  Line { action: :check(Pair { from: named(from), to: named(to) }), wording: say }
}

fn remind(note: Str, wording: Str) -> Line { Line { action: :remind(named(note)), wording } }

fn Starter.lines(self) -> List<Line> {
  match self {
    :circle => fourths_and_fifths()
    :thirds => ladder_of_thirds()
    :werckmeister => werckmeister_from_c()
    :blank => []
  }
}

fn fourths_and_fifths() -> List<Line> {
  [
    remind("A4", "Let the fork reach room temperature"),
    tune("A4", "A3"),
    tune("A3", "D4", say: "Like a clock"),
    tune("A3", "E4"),
    tune("D4", "G3"),
    tune("E4", "B3"),
    tune("G3", "C4"),
    tune("C4", "F3"),
    check("F3", "A3", say: "Learn this one"),
    tune("B3", "F♯4"),
    tune("F♯4", "F♯3"),
    tune("F♯3", "C♯4"),
    tune("C♯4", "G♯3"),
    tune("G♯3", "D♯4"),
    tune("D♯4", "A♯3"),
    tune("F3", "F4"),
    check("A♯3", "F4", say: "The circle closes"),
  ]
}

fn ladder_of_thirds() -> List<Line> {
  [
    tune("A4", "A3"),
    tune("A3", "F3", say: "First rung"),
    tune("F3", "F4"),
    tune("A3", "C♯4"),
    check("C♯4", "F4"),
    check("F4", "A4", say: "Five beats for every four of the rung below"),
    tune("A3", "D4"),
    tune("F3", "A♯3"),
    tune("A♯3", "F♯3"),
    tune("D4", "G3"),
    tune("G3", "B3"),
    tune("B3", "D♯4"),
    tune("C♯4", "G♯3"),
    tune("G♯3", "C4"),
    tune("C4", "E4"),
    check("A3", "E4"),
  ]
}

fn werckmeister_from_c() -> List<Line> {
  [
    tune("C4", "F3", say: "Six pure ones first"),
    tune("F3", "A♯3"),
    tune("A♯3", "D♯4"),
    tune("D♯4", "G♯3"),
    tune("G♯3", "C♯4"),
    tune("C♯4", "F♯4"),
    tune("C4", "G3"),
    tune("G3", "D4"),
    tune("D4", "A4"),
    tune("A4", "E4"),
    tune("E4", "B3"),
    check("B3", "F♯4"),
    check("C4", "E4", say: "Slow and sweet"),
  ]
}
