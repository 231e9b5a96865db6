// When a choice of a stage is kept, and when it's forgotten.
import random
import test_tabs { BrowserTab, css, open_tab, role }
import ./helpers {
  add_variant, change_stage, enter_in, headings, in_one_stage, in_stages, late_c4, on_strip,
  open_with, outline, play, press_for_step, printed, rename_stage, shown_stage, stage_heading,
  step_row,
}
import ./rules/book { Book }

with test_tabs

// In Design.

test "a step or a heading shows its stage, and that isn't something to undo" {
  set_time_limit(120s)
  tab = open_with(Book { variants: [late_c4()] })
  expect outline(tab) == "1 2 | 3 4 | 5" and on_strip(tab, "step-number") == ["1", "2"]
  tab.click(step_row(4))
  expect shown_stage(tab) == "Stage 2 of 3 · Two" and on_strip(tab, "step-number") == ["3", "4"]
  tab.click("Next step")
  expect on_strip(tab, "step-number") == ["5"]
  tab.click("3 flagged")
  expect shown_stage(tab) == "Stage 1 of 3 · One"
  tab.click(stage_heading(2))
  tab.press("delete")
  expect on_strip(tab, "step-number") == ["3", "4"] and tab.is_disabled("Undo")
  add_variant(tab, "Copy of this one")
  expect shown_stage(tab) == "Stage 1 of 3 · One"
  tab.click(role(:tab, "Lesson"))
  expect shown_stage(tab) == "Stage 1 of 3 · One"
}

test "each tab keeps to its own stage, while another moves it, and leaves it when it's joined" {
  set_time_limit(180s)
  (first, second) = (open_with(Book { variants: [late_c4()] }), open_tab("/"))
  for tab in [first, second] { tab.click(stage_heading(3)) }
  change_stage(second, "Move stage earlier")
  second.click(stage_heading(1))
  play(first, "C4 C5")
  play(second, "A3 D4")
  expect outline(first) == "1 2 3 | 4 5 | 6 7" and shown_stage(first) == "Stage 2 of 3 · Three"

  first.click(step_row(7))
  expect not second.is_disabled("Undo")
  change_stage(first, "Rename stage…")
  first.type("Name", "Late")
  second.click(stage_heading(3))
  change_stage(second, "Join to the stage before")
  first.click("Rename")
  expect headings(second) == ["Stage 1 of 2 · One", "Stage 2 of 2 · Three"]
  first.press("delete")
  expect outline(second) == "1 2 3 | 4 5 6 7"
}

// Each edit is made with the second of four stages shown. The numbers are those of the stages that
// Undo and Redo then show, if the first is shown before they're pressed.
table Edit   | undone: Int | redone: Int {
  add_step   | 2           | 2
  reword     | 2           | 2
  drag_label | 2           | 2
  delete     | 2           | 2
  move_step  | 2           | 2
  divide     | 2           | 3
  add        | 4           | 5
  rename     | 2           | 2
  move       | 2           | 2
  join_empty | 3           | 2
  join_last  | 4           | 3
}

fn make_edit(tab: BrowserTab, kind: Edit) {
  for button in [stage_heading(2), step_row(3)] { tab.click(button) }
  match kind {
    :add_step => play(tab, "A4 E4")
    :reword => tab.paste("Your wording", "Slowly")
    :drag_label => tab.press_in(css(".standing .label[data-step='3']"), "up")
    :delete => tab.click("Delete step")
    :move_step => tab.click("Move later")
    :divide => tab.click("Start a stage here")
    :add => tab.click("New stage")
    :rename => rename_stage(tab, "X")
    :move => change_stage(tab, "Move stage later")
    :join_empty | :join_last => {
      tab.click(stage_heading(kind.undone))
      change_stage(tab, "Join to the stage before")
    }
  }
}

test "each change is one Undo, and Undo and Redo show a stage that they change" {
  set_time_limit(240s)
  made = in_stages([("", "A4>A3"), ("", "A3>D4 D4>G3"), ("", ""), ("", "G3>C4")])
  tab = open_with(Book { variants: [made] })
  for kind in Edit.all {
    make_edit(tab, kind)
    for (button, number) in [("Undo", kind.undone), ("Redo", kind.redone), ("Undo", kind.undone)] {
      tab.click(stage_heading(1))
      tab.click(button)
      expect (kind, shown_stage(tab).first_chars(7)) == (kind, "Stage {number}")
    }

    expect tab.is_disabled("Undo") and outline(tab) == "1 | 2 3 |  | 4"
  }
}

test "Undo follows the selected step back to its stage, and finds a stage in another variant" {
  set_time_limit(120s)
  tab = open_with(Book { variants: [late_c4()] })
  add_variant(tab, "Copy of this one")
  for button in [step_row(5), "Move earlier", "Undo"] { tab.click(button) }
  expect shown_stage(tab) == "Stage 3 of 3 · Three" and tab.is_visible("5. Tune C4 from A3")
  for button in ["Delete step", role(:tab, "Lesson"), "Undo"] { tab.click(button) }
  expect tab.texts(css(".standing .strip-title")) == ["Lesson 2 · Stage 3 of 3 · Three"]
}

test "Undo and Redo of a keyboard or print setting leave the same variant and stage shown" {
  set_time_limit(180s)
  tab = open_with(Book { variants: [late_c4()] })
  add_variant(tab, "Copy of this one")
  enter_in(tab, "Measured width", "1200")
  tab.type("Unit", "inches")
  tab.type("Measured across", "A0 to A7 (85 keys)")
  for button in [role(:tab, "Print"), "Cover the whole keyboard"] { tab.click(button) }
  tab.type("Paper", "A3")
  for button in [role(:tab, "Lesson"), "Undo"] { tab.click(button) }
  expect tab.count(css(".paper-a4")) == 15
  for button in [role(:tab, "Design"), stage_heading(2)] { tab.click(button) }
  for (button, times, width) in [("Undo", 4, "1225"), ("Redo", 5, "47.2441")] {
    for _ in 0..times {
      tab.click(button)
      expect tab.texts(css(".standing .strip-title")) == ["Lesson · Stage 2 of 3 · Two"]
    }

    expect tab.value("Measured width") == width
  }
}

// In Print.

test "the choice of a stage is forgotten when she leaves Print, opens another variant or reloads" {
  set_time_limit(120s)
  var other = late_c4()
  other.rename("Other")
  tab = open_with(Book { paper: :a3, variants: [late_c4(), other] }, at: :preview)
  for way in ["Design", "Other", "Lesson", "reload"] {
    tab.type("Stages", "Stage 2 of 3 · Two")
    expect printed(tab, ".strip-stage") == ["Stage 2 of 3 · Two"] and tab.is_disabled("Undo")
    if way == "reload" { tab.reload() } else { tab.click(role(:tab, way)) }
    expect printed(tab, ".strip-stage").size == 3
    tab.click(role(:tab, "Print"))
    expect printed(tab, ".strip-stage").size == 3
  }
}

test "the stage that's chosen for printing stays so if Undo moves it, but not if it goes" {
  set_time_limit(120s)
  tab = open_with(Book { paper: :a3, variants: [late_c4()] })
  press_for_step(tab, 4, "Start a stage here")
  change_stage(tab, "Move stage later")
  tab.click(role(:tab, "Print"))
  tab.type("Stages", "Stage 4 of 4")
  tab.click("Undo")
  expect tab.texts(css(".leaf :is(.strip-stage, .subject)")) == ["Stage 3 of 4", "C4 → E4"]
  expect tab.value("Stages") == "2"
  tab.click("Undo")
  expect tab.count(css(".leaf")) == 3 and tab.value("Stages") == "all"
}

// The first and last step on each strip in the preview, such as "1-11 12-17".
fn previewed(tab: BrowserTab) -> Text {
  var runs = List<Text>()
  for stage in 1..=5 {
    numbers =
      tab.texts(css(".leaf[data-stage='{stage}'] .step-number")).filter_map(it => it.to_int())
    if numbers.min() is some(first) and numbers.max() is some(last) { runs.push("{first}-{last}") }
  }

  runs.join(" ")
}

test "once Undo has taken the chosen stage away, every stage is printed, whatever comes back" {
  set_time_limit(120s)
  tab = open_tab("/")
  press_for_step(tab, 12, "Start a stage here")
  change_stage(tab, "Join to the stage before")
  press_for_step(tab, 3, "Start a stage here")
  tab.click(role(:tab, "Print"))
  tab.type("Stages", "Stage 2 of 2")
  expect previewed(tab) == "3-17"
  tab.click("Undo")
  expect previewed(tab) == "1-17"
  tab.click("Undo")
  expect tab.value("Stages") == "all" and previewed(tab) == "1-11 12-17"
  for _ in 0..2 { tab.click("Redo") }
  expect tab.value("Stages") == "all" and previewed(tab) == "1-2 3-17"
}

// A stage in a plain model. No two stages that she starts ever have the same `birth`.
data Run { birth: Int, steps: Int }

// Starts, joins or moves a stage, on both the page and the model.
fn restage(tab: BrowserTab, edit runs: List<Run>, birth: Int, edit dice: random.Rng) {
  at = if runs.size == 1 { 0 } else { 1 + dice.below(runs.size - 1) }
  if at == 0 or (runs.size < 4 and runs[at].steps > 1 and dice.below(3) == 0) {
    kept = 1 + dice.below(runs[at].steps - 1)
    press_for_step(tab, runs[..at].sum(run => run.steps) + kept + 1, "Start a stage here")
    runs.insert(at + 1, Run { birth, steps: runs[at].steps - kept })
    runs[at].steps = kept
    return
  }

  tab.click(stage_heading(at + 1))
  if dice.below(2) == 0 {
    change_stage(tab, "Move stage earlier")
    runs.swap(at, at - 1)
  } else {
    change_stage(tab, "Join to the stage before")
    joined = runs.remove(at)
    runs[at - 1].steps += joined.steps
  }
}

test "through any Undos and Redos, Print has every stage, or one that she chose and that never went" {
  set_time_limit(240s)
  tab = open_with(Book { variants: [in_one_stage("A4>A3 A3>D4 D4>G3 G3>C4 C4>F3 A3>E4")] })
  var dice = random.new(each(1..=3)), states: List<List<Run>> = [[Run { birth: 0, steps: 6 }]]
  for birth in 1..=6 {
    var runs = states[birth - 1]
    restage(tab, edit runs, birth, edit dice)
    states.push(runs)
  }

  tab.click(role(:tab, "Print"))
  var now = 6, chosen: Int? = none, was_gone = false
  for turn in 0..18 {
    if states[now].size > 1 and chosen is none and not was_gone {
      at = 1 + dice.below(states[now].size - 1)
      tab.type("Stages", "Stage {at + 1} of {states[now].size}")
      chosen = states[now][at].birth
    }

    // She goes back to the start, forward to the end, and back again.
    tab.click(if turn / 6 == 1 { "Redo" } else { "Undo" })
    now += if turn / 6 == 1 { 1 } else { -1 }
    if turn % 3 == 2 { was_gone = false }
    if chosen is not none and not states[now].any(run => run.birth == chosen) {
      (chosen, was_gone) = (none, true)
    }

    var wanted = List<Text>(), done = 0
    for run in states[now] {
      if (chosen else run.birth) == run.birth { wanted.push("{done + 1}-{done + run.steps}") }
      done += run.steps
    }

    expect previewed(tab) == wanted.join(" ")
  }
}

test "a tab that misses the chosen stage's going doesn't take a new stage for it" {
  set_time_limit(120s)
  book = Book { variants: [in_stages([("", "A4>A3"), ("", "A3>D4 D4>G3")])] }
  tab = open_with(book, at: :preview)
  tab.type("Stages", "Stage 2 of 2")

  // A tab that's frozen sees only the last of another's saves.
  other = open_tab("/", browser: "other")
  other.store(:local, "tuning-strips", tab.stored(:local, "tuning-strips"))
  other.click(stage_heading(2))
  change_stage(other, "Join to the stage before")
  is_empty = each(false, true)
  if is_empty { other.click("New stage") } else { press_for_step(other, 3, "Start a stage here") }
  tab.store(:unsent, "tuning-strips", other.stored(:unsent, "tuning-strips"))
  expect tab.value("Stages") == "all" and previewed(tab) == if is_empty { "1-3" } else { "1-2 3-3" }
}
