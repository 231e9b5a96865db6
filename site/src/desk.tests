// Long sessions of edits, undo and redo, on the page and on a plain model of it at once.
import random
import test_tabs { BrowserTab, css }
import ./helpers { enter_in, key_flags, open_empty, play, step_row }

with test_tabs

// With so few notes, steps often lean on each other. Each has its semitones from A4.
table Key | label: Str | semitones: Int {
  a3      | "A3"       | -12
  c4      | "C4"       | -9
  e4      | "E4"       | -5
  a4      | "A4"       | 0
}

data Line { is_check: Bool, from: Key, to: Key, wording: Text }

// `a4` is that note's pitch, whichever note the fork has.
data Model { lines: List<Line> = [], fork: Key = :a4, a4: Int = 440 }

fn Line.subject(self) -> Text {
  if @is_check { "check {@from.label} – {@to.label}" } else { "{@from.label} → {@to.label}" }
}

fn Model.rate(self, line: Line) -> Text {
  (low, high) =
    (min(line.from.semitones, line.to.semitones), max(line.from.semitones, line.to.semitones))
  (lower, upper, word) = match high - low {
    3 => (6.0, 5.0, "narrow")
    4 => (5.0, 4.0, "wide")
    5 => (4.0, 3.0, "wide")
    7 => (3.0, 2.0, "narrow")
    9 => (5.0, 3.0, "wide")
    else => return "pure"
  }

  gap = upper * (F64(high) / 12.0).exp2() - lower * (F64(low) / 12.0).exp2()
  "{(F64(@a4) * gap.abs()).to_fixed(1)} {word}"
}

// Each flag, after its step's number.
fn Model.flags(self) -> List<Text> {
  var done: List<Key> = [@fork], found = List<Text>()
  for at, line in @lines {
    needed: List<Key> = if line.is_check { [line.from, line.to] } else { [line.from] }
    if needed.first_where(note => not done.has(note)) is some(note) {
      found += ["{at + 1}", "{note.label} isn’t set yet"]
    }

    if not line.is_check { done.push(line.to) }
  }

  found
}

// Each key that a flag names, with the first such step's number, and a plus if there are more.
fn Model.key_flags(self) -> List<Text> {
  flags = @flags()
  Key.all.filter_map(note => {
    warning: Text = "{note.label} isn’t set yet"
    plus = if flags.count(words => words == warning) > 1 { "+" } else { "" }
    first = try flags.find(warning)
    some("{note.label} {flags[first - 1]}{plus}")
  })
}

fn expect_to_show(tab: BrowserTab, label: Str, number: Str, model: Model) {
  expect tab.texts(css("{label} .subject")) == model.lines.map(line => line.subject())
  expect tab.texts(css("{label} .headline")) == model.lines.map(line => model.rate(line))
  expect tab.texts(css("{label} .wording"))
    == model.lines.map(line => line.wording).filter(words => words != "")
  expect tab.texts(css("{label}:has(.flag) :is({number}, .flag)")) == model.flags()
}

type Edit = add | move_earlier | move_later | swap | delete | change_fork | change_pitch

fn press_for_step(tab: BrowserTab, at: Int, button: Str) {
  if tab.attribute(step_row(at + 1), "aria-pressed") != "true" { tab.click(step_row(at + 1)) }
  tab.click(button)
}

// Makes an edit on both the page and the model. If it doesn't apply, a step is added instead.
fn make_edit(tab: BrowserTab, edit model: Model, edit dice: random.Rng) {
  at = dice.below(model.lines.size + 1)
  is_step = at < model.lines.size
  match Edit.all[dice.below(Edit.all.size)] {
    :move_earlier if is_step and at > 0 => {
      press_for_step(tab, at, "Move earlier")
      model.lines.swap(at, at - 1)
    }
    :move_later if at + 1 < model.lines.size => {
      press_for_step(tab, at, "Move later")
      model.lines.swap(at, at + 1)
    }
    :swap if is_step and not model.lines[at].is_check => {
      press_for_step(tab, at, "Swap its notes")
      line = model.lines[at]
      model.lines[at] = Line { ..line, from: line.to, to: line.from }
    }
    :delete if is_step => {
      press_for_step(tab, at, "Delete step")
      _ = model.lines.remove(at)
    }
    :change_fork => {
      model.fork = if model.fork == :a4 { :a3 } else { :a4 }
      tab.type("Fork’s note", model.fork.label)
    }
    :change_pitch => {
      model.a4 = if model.a4 == 440 { 392 } else { 440 }
      enter_in(tab, "Pitch in hertz", "{if model.fork == :a4 { model.a4 } else { model.a4 / 2 }}")
    }
    else => {
      from = dice.below(4)
      to = (from + 1 + dice.below(3)) % 4
      line = Line {
        is_check: dice.below(3) == 0,
        from: Key.all[from],
        to: Key.all[to],
        wording: "{dice.below(100)} at 440",
      }

      tab.click(if line.is_check { "Check" } else { "Tune" })
      play(tab, "{line.from.label} {line.to.label}")
      tab.paste("Your wording", line.wording)
      model.lines.push(line)
    }
  }
}

test "the list, the strip and the sheets agree with a model, through edits, undo and redo" {
  set_time_limit(240s)
  tab = open_empty()
  var dice = random.new(each(1, 2, 3)), states: List<Model> = [Model {}], now = 0
  for _ in 0..40 {
    match dice.below(5) {
      0 if now > 0 => {
        tab.click("Undo")
        now -= 1
      }
      1 | 2 if now + 1 < states.size => {
        tab.click("Redo")
        now += 1
      }
      else => {
        var model = states[now]
        make_edit(tab, edit model, edit dice)
        states.truncate(now + 1)

        // A new step and its wording are undone one at a time.
        if model.lines.size > states[now].lines.size {
          var unworded = model
          unworded.lines[model.lines.size - 1].wording = ""
          states.push(unworded)
        }

        states.push(model)
        now = states.size - 1
      }
    }

    expect_to_show(tab, ".step", ".ordinal", states[now])
    expect_to_show(tab, ".standing .label", ".step-number", states[now])
    expect key_flags(tab, ".standing") == states[now].key_flags()
    tab.set_printing(true)
    expect_to_show(tab, ".leaf .label", ".step-number", states[now])
    expect key_flags(tab, ".leaf") == states[now].key_flags()
    tab.set_printing(false)
  }
}
