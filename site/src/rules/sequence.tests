import ./notes { named }

fn tune(from: Str, to: Str) -> Step {
  Step { id: 0, action: :tune(Pair { from: named(from), to: named(to) }) }
}

fn check(from: Str, to: Str) -> Step {
  Step { id: 0, action: :check(Pair { from: named(from), to: named(to) }) }
}

fn marked(names: Str) -> Set<Note> { Set.of(names.words().list().map(it => named(it))) }

fn spelled(found: [Note?]) -> Text {
  found.map(it => it.map(note => notes.name(note)) else "-").join(" ")
}

fn flagged(steps: [Step], test_notes: Str = "") -> Text {
  spelled(notices(steps, named("A4"), marked(test_notes)).map(flag_in))
}

fn remarked(steps: [Step], test_notes: Str) -> Text {
  spelled(notices(steps, named("A4"), marked(test_notes)).map(remark_in))
}

expect flagged([]) == ""

test "a note counts as set only after the step that tunes it" {
  expect flagged([tune("A4", "A3"), tune("A3", "D4")]) == "- -"
  expect flagged([tune("A3", "D4"), tune("A4", "A3")]) == "A3 -"
}

test "the same letter in another octave isn't set" { expect flagged([tune("A5", "D5")]) == "A5" }

test "a check needs both of its notes, and sets neither" {
  expect flagged([check("A4", "F4"), check("F4", "A4"), tune("F4", "C4")]) == "F4 F4 F4"
}

test "a check that lacks both of its notes names the first" {
  expect flagged([check("F3", "D4"), check("D4", "F3")]) == "F3 D4"
}

test "a reminder needs no note, and sets none" {
  expect flagged([Step { id: 0, action: :remind(named("C4")) }, tune("C4", "G4")]) == "- C4"
}

test "two notes can't vouch for each other" {
  expect flagged([tune("C4", "G4"), tune("G4", "C4")]) == "C4 -"
}

test "a check on a test note has a remark for a flag, until that note is tuned" {
  steps = [check("F3", "A4"), check("A4", "F3"), tune("A4", "F3"), check("F3", "A4")]
  expect flagged(steps, test_notes: "F3") == "- - - -" and remarked(steps, "F3") == "F3 F3 - -"
  expect flagged(steps, test_notes: "F2") == "F3 F3 - -" and remarked(steps, "F2") == "- - - -"
}

test "a step that tunes from an untuned test note is still flagged, and has no remark" {
  steps = [tune("F3", "C4"), tune("A4", "F3"), tune("F3", "C4")]
  expect flagged(steps, test_notes: "F3 C4") == "F3 - -" and remarked(steps, "F3 C4") == "- - -"
}

test "a check that also lacks an ordinary note is flagged for that one, and has no remark" {
  steps = [check("F3", "C4"), check("C4", "F3")]
  expect flagged(steps, test_notes: "F3") == "C4 C4" and remarked(steps, "F3") == "- -"
}

test "a remark names the first untuned test note, which is never the fork's" {
  steps = [
    check("F3", "F2"), check("F2", "F3"), check("A4", "F2"), tune("A4", "F3"), check("F3", "F2"),
  ]
  expect remarked(steps, "F2 F3 A4") == "F3 F2 F2 - F2"
}

expect remarked([Step { id: 0, action: :remind(named("F3")) }], "F3") == "-"
