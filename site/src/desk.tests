// Long sessions of edits, undo and redo, on the page and on a plain model of it at once.
import random
import test_tabs { BrowserTab, css }
import ./helpers {
  change_stage, enter_in, key_flags, key_numbers, mark, marked_keys, open_empty, play,
  press_for_step, stage_heading,
}

with test_tabs

// With so few notes, steps often lean on each other. Each has its semitones from A4.
table Key | label: Str | semitones: Int {
  a3      | "A3"       | -12
  c4      | "C4"       | -9
  e4      | "E4"       | -5
  a4      | "A4"       | 0
}

data Line { is_check: Bool, from: Key, to: Key, wording: Text, stage: Int }

// `a4` is that note's pitch, whichever note the fork has.
data Model {
  lines: List<Line> = [],
  stages: Int = 1,
  fork: Key = :a4,
  a4: Int = 440,
  test_notes: List<Key> = [],
}

fn Line.subject(self) -> Text {
  if @is_check { "check {@from.label} – {@to.label}" } else { "{@from.label} → {@to.label}" }
}

fn Model.rate(self, line: Line) -> Text {
  (low, high) =
    (min(line.from.semitones, line.to.semitones), max(line.from.semitones, line.to.semitones))
  (lower, upper, word) = match high - low {
    3 => (6.0, 5.0, "narrow")
    4 => (5.0, 4.0, "wide")
    5 => (4.0, 3.0, "wide")
    7 => (3.0, 2.0, "narrow")
    9 => (5.0, 3.0, "wide")
    else => return "pure"
  }

  gap = upper * (F64(high) / 12.0).exp2() - lower * (F64(low) / 12.0).exp2()
  "{(F64(@a4) * gap.abs()).to_fixed(1)} {word}"
}

// Each of a stage's flags, after its step's number.
fn Model.flags(self, stage: Int) -> List<Text> {
  var done: List<Key> = [@fork], found = List<Text>()
  for at, line in @lines {
    needed: List<Key> = if line.is_check {
      [line.from, line.to].filter(note => not @test_notes.has(note))
    } else {
      [line.from]
    }

    if line.stage == stage and needed.first_where(note => not done.has(note)) is some(note) {
      found += ["{at + 1}", "{note.label} isn’t set yet"]
    }

    if not line.is_check { done.push(line.to) }
  }

  found
}

// Each of a stage's remarks, after its step's number. They're the flags that the marks take away.
fn Model.remarks(self, stage: Int) -> List<Text> {
  kept = @flags(stage)
  Model { ..self, test_notes: [] }.flags(stage)
    .chunks(2)
    .filter(flag => not kept.has(flag[0]))
    .flat_map(flag => [flag[0], "test note {flag[1].cut(' ').0}"])
}

// Each key that a flag names, with the first such step's number, and a plus if there are more.
fn Model.key_flags(self, stage: Int) -> List<Text> {
  flags = @flags(stage)
  Key.all.filter_map(note => {
    flag: Text = "{note.label} isn’t set yet"
    plus = if flags.count(words => words == flag) > 1 { "+" } else { "" }
    first = try flags.find(flag)
    some("{note.label} {flags[first - 1]}{plus}")
  })
}

// What's under a key's name on a stage's strip, as `key_numbers` gives it.
fn Model.key_number(self, note: Key, stage: Int) -> Text? {
  if note == @fork { return "{note.label} FORK" }
  if @lines.find_where(it => it.stage == stage and not it.is_check and it.to == note) is some(at) {
    return "{note.label} {at + 1}"
  }

  earlier = try @lines.find_where(it => it.stage < stage and not it.is_check and it.to == note)
  "{note.label} ({earlier + 1})"
}

fn expect_to_show(tab: BrowserTab, label: Str, number: Str, model: Model, stage: Int) {
  lines = model.lines.filter(line => line.stage == stage)
  expect tab.texts(css("{label} .subject")) == lines.map(line => line.subject())
  expect tab.texts(css("{label} .headline")) == lines.map(line => model.rate(line))
  expect tab.texts(css("{label} .wording"))
    == lines.map(line => line.wording).filter(words => words != "")
  expect tab.texts(css("{label}:has(.flag) :is({number}, .flag)")) == model.flags(stage)
  expect tab.texts(css("{label}:has(.remark) :is({number}, .remark)")) == model.remarks(stage)
}

fn expect_strip(tab: BrowserTab, drawing: Str, model: Model, stage: Int) {
  expect_to_show(tab, "{drawing} .label", ".step-number", model, stage)
  expect key_flags(tab, drawing) == model.key_flags(stage)
  names = tab.texts(css("{drawing} .key-mark > text:not(.set-by)"))
  expect key_numbers(tab, drawing) == Key.all
    .filter(note => names.has(note.label))
    .filter_map(note => model.key_number(note, stage))
}

fn expect_to_agree(tab: BrowserTab, model: Model) {
  expect tab.count(css(".stage")) == model.stages
  expect marked_keys(tab)
    == model.test_notes.sorted_by(it => it.semitones).map(it => Text(it.label))
  for stage in 0..model.stages {
    expect_to_show(tab, ".stage[data-stage='{stage + 1}'] .step", ".ordinal", model, stage)
  }

  // The editor has the strip of the stage whose heading is lit.
  expect_strip(
    tab,
    ".standing",
    model,
    tab.count(css(".stage:has(~ .stage h3 [aria-pressed=true])")),
  )
  tab.set_printing(true)
  for stage in 0..model.stages {
    expect_strip(tab, ".leaf[data-stage='{stage + 1}']", model, stage)
  }

  tab.set_printing(false)
}

type Edit =
  | add
  | move_earlier
  | move_later
  | swap
  | delete
  | change_fork
  | change_pitch
  | divide
  | add_stage
  | move_stage
  | join
  | toggle_mark

// Makes an edit on both the page and the model. If it doesn't apply, a step is added instead, and
// its position is returned.
fn make_edit(tab: BrowserTab, edit model: Model, edit dice: random.Rng, kinds: [Edit]) -> Int? {
  at = dice.below(model.lines.size + 1)
  is_step = at < model.lines.size
  shown = if model.stages > 1 { dice.below(model.stages) } else { 0 }
  own = model.lines.get(at)?.stage else 0
  (is_first, is_last) =
    (model.lines.get(at - 1)?.stage != own, model.lines.get(at + 1)?.stage != own)
  if model.stages > 1 { tab.click(stage_heading(shown + 1)) }
  match kinds[dice.below(kinds.size)] {
    :move_earlier if is_step and is_first and own > 0 => {
      press_for_step(tab, at + 1, "Move earlier")
      model.lines[at].stage -= 1
    }
    :move_later if is_step and is_last and own + 1 < model.stages => {
      press_for_step(tab, at + 1, "Move later")
      model.lines[at].stage += 1
    }
    :divide if is_step and not is_first => {
      press_for_step(tab, at + 1, "Start a stage here")
      for edit line in model.lines[at..] { line.stage += 1 }
      model.stages += 1
    }
    :add_stage if model.stages < 3 => {
      tab.click("New stage")
      model.stages += 1
    }
    :move_stage if shown > 0 => {
      change_stage(tab, "Move stage earlier")
      for edit line in model.lines {
        if line.stage == shown {
          line.stage -= 1
        } else if line.stage == shown - 1 {
          line.stage += 1
        }
      }

      model.lines.sort_by(line => line.stage)
    }
    :join if shown > 0 => {
      change_stage(tab, "Join to the stage before")
      for edit line in model.lines {
        if line.stage >= shown { line.stage -= 1 }
      }

      model.stages -= 1
    }
    :move_earlier if is_step and at > 0 => {
      press_for_step(tab, at + 1, "Move earlier")
      model.lines.swap(at, at - 1)
    }
    :move_later if at + 1 < model.lines.size => {
      press_for_step(tab, at + 1, "Move later")
      model.lines.swap(at, at + 1)
    }
    :swap if is_step and not model.lines[at].is_check => {
      press_for_step(tab, at + 1, "Swap its notes")
      line = model.lines[at]
      model.lines[at] = Line { ..line, from: line.to, to: line.from }
    }
    :delete if is_step => {
      press_for_step(tab, at + 1, "Delete step")
      _ = model.lines.remove(at)
    }
    :toggle_mark => {
      note = Key.all[dice.below(4)]
      mark(tab, note.label)
      if model.test_notes.find(note) is some(place) {
        _ = model.test_notes.remove(place)
      } else {
        model.test_notes.push(note)
      }
    }
    :change_fork => {
      model.fork = if model.fork == :a4 { :a3 } else { :a4 }
      tab.type("Fork’s note", model.fork.label)
    }
    :change_pitch => {
      model.a4 = if model.a4 == 440 { 392 } else { 440 }
      enter_in(tab, "Pitch in hertz", "{if model.fork == :a4 { model.a4 } else { model.a4 / 2 }}")
    }
    else => {
      from = dice.below(4)
      to = (from + 1 + dice.below(3)) % 4
      line = Line {
        is_check: dice.below(3) < (if kinds.has(:toggle_mark) { 2 } else { 1 }),
        from: Key.all[from],
        to: Key.all[to],
        wording: "{dice.below(100)} at 440",
        stage: shown,
      }

      tab.click(if line.is_check { "Check" } else { "Tune" })
      play(tab, "{line.from.label} {line.to.label}")
      tab.paste("Your wording", line.wording)
      end = model.lines.count(other => other.stage <= shown)
      model.lines.insert(end, line)
      return end
    }
  }

  none
}

test "the list, the strip and the sheets agree with a model, through edits, undo and redo" {
  set_time_limit(240s)
  tab = open_empty()
  seed = each(1..=8)

  // The first three sessions keep to one stage, and the last two often mark test notes.
  kinds: List<Edit> = match seed {
    1..=3 => Edit.all[..Int(Edit.divide)]
    4..=6 => Edit.all[..Int(Edit.toggle_mark)]
    else => Edit.all + [:toggle_mark, :toggle_mark, :toggle_mark]
  }

  var dice = random.new(seed), states: List<Model> = [Model {}], now = 0
  for _ in 0..40 {
    match dice.below(5) {
      0 if now > 0 => {
        tab.click("Undo")
        now -= 1
      }
      1 | 2 if now + 1 < states.size => {
        tab.click("Redo")
        now += 1
      }
      else => {
        var model = states[now]
        added = make_edit(tab, edit model, edit dice, kinds)
        states.truncate(now + 1)

        // A new step and its wording are undone one at a time.
        if added is some(at) {
          var unworded = model
          unworded.lines[at].wording = ""
          states.push(unworded)
        }

        states.push(model)
        now = states.size - 1
      }
    }

    expect_to_agree(tab, states[now])
  }

  expect seed <= 6 or states.any(model => not model.remarks(0).is_empty())
}
