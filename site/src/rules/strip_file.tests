import ../helpers { long_lesson }
import ./sequence { Pair, Pin, Step }
import ./variant { Stage }

// A file in which every name and wording is as long as it may be, in one letter, and every number
// has all the digits that it can.
fn longest(steps: Size, stages: Size, letter: Str) -> Variant {
  step = Step {
    id: 0,
    action: :check(Pair { from: 87, to: 88 }),
    wording: letter.repeat(100),
    pin: Pin { across: i32.min_value(), up: i32.min_value() },
  }

  listed = List.filled_by(steps, at => Step { ..step, id: Int.min_value() + at })
  starts = List.filled_by(stages, at => Stage {
    id: Int.min_value() + at,
    name: letter.repeat(32),
    start: if at == 0 { 0 } else { steps },
  })

  json.decode<Variant>(
    json.fill(
      `{"name":?,"steps":?,"stages":?,"test_notes":?}`,
      letter.repeat(48),
      listed,
      starts,
      List.filled_by(88, at => at + 1),
    )
  )
}

// These take from one byte to six, which is the most that JSON gives a letter.
const letters: List<Text> = ["a", `"`, "я", "音", "\u{2028}", "🎹", "\u{0}", "\u{1f}"]

test "1,000 steps in 100 stages are saved and open again, whatever their wording" {
  set_time_limit(120s)
  made = longest(1000, 100, letters[each(0..8)])
  expect read(write(made) else "") == :opened(made)
}

test "whatever is saved opens again, on either side of each limit" {
  set_time_limit(120s)
  (steps, stages) = (each(0, 130, 1000, 1001), each(1, 100, 101))
  made = longest(steps, stages, each("", "\u{0}"))
  expect write(made) is not some(text) or read(text) == :opened(made)
}

test "any short variant is saved, and opens again" (made: Variant) {
  expect read(write(made) else "") == :opened(made)
}

test "past 1,000 steps or 100 stages, only a file of up to 100 KB is saved or opened" {
  (steps, stages) = each((1001, 1), (200, 101))
  text = json.encode(long_lesson(steps, stages, ""))
  expect read(text.pad_end(100_000)) is :opened(_) and read(text.pad_end(100_001)) == :too_large
  expect write(long_lesson(steps, stages, "")) == text
  expect write(long_lesson(steps, stages, "\u{0}".repeat(100))) is none
}
