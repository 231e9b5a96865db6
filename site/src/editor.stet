// What the tuner is in the middle of: her tool, a pair of keys that's half picked, and her
// selection.
import ./desk
import ./rules/notes { Note }
import ./rules/sequence { Action, Pair }
import ./viewing

pub table Tool | label: Str {
  tune         | "Tune"
  check        | "Check"
  remind       | "Reminder"
  test_note    | "Test note"
}

pub var tool = Tool.tune
pub var first_key: Note? = none
pub var selected_id: Int? = none

pub live selected = viewing.strip.figure(@selected_id)?.caption

// An undo or another tab can open a different variant, where the same id is some other step.
task start_afresh {
  restart on viewing.variant_key

  select(none)
}

// Delete mustn't take a step that isn't on the strip that's shown.
task let_go_of_hidden_step {
  run while @selected is none and @selected_id is some(id) and desk.variant.position(id) is not none

  @selected_id = none
}

task let_go_of_missing_key {
  run while @first_key is some(note) and note > desk.keyboard.compass.top

  @first_key = none
}

pub fn choose_tool(chosen: Tool) {
  @tool = chosen
  @first_key = none
}

// The step that pressing this key would add.
pub fn action_for(note: Note) -> Action? {
  if @tool == :test_note { return none }
  if @tool == :remind { return :remind(note) }
  from = try @first_key
  if from == note { return none }
  pair = Pair { from, to: note }
  if @tool == :tune { :tune(pair) } else { :check(pair) }
}

// Pressing the first key of a pair again lets it go.
pub fn press_key(note: Note) {
  if @tool == :test_note {
    desk.change_variant(it => it.toggle_test_note(note))
  } else if action_for(note) is some(wanted) {
    stage = viewing.stage
    desk.change_variant(it => it.insert(stage, it.steps_in(stage).size, wanted))
    select(desk.variant.steps_in(stage).last()?.id)
    if @tool == :remind { Window.focus("wording") }
  } else {
    @first_key = if @first_key is none { note } else { none }
    @selected_id = none
  }
}

pub fn select(id: Int?) {
  @first_key = none
  @selected_id = id
  at = desk.variant.position(id else return) else return
  viewing.show_stage(desk.variant.stage_of(at))
}

pub fn choose_stage(stage: Size) {
  select(none)
  viewing.show_stage(stage)
}

// Goes forward or back through the sequence, and round from either end.
pub fn select_next(by: Int) {
  steps = desk.variant.steps
  if steps.is_empty() { return }
  at = @selected.map(caption => caption.number - 1 + by) else min(by, 0)
  select(steps[at.floor_mod(steps.size)].id)
}

pub fn move(id: Int, stage: Size, to: Size) {
  desk.change_variant(it => it.move(id, stage, to))
  viewing.show_stage(stage)
}

// Moves a step of the stage that's shown one place. From an end, that's into the stage beside it.
pub fn move_by(id: Int, by: Int) {
  (stage, steps) = (viewing.stage, desk.variant.steps_in(viewing.stage))
  at = steps.find_where(step => step.id == id) else return
  if at + by < 0 {
    move(id, stage - 1, desk.variant.steps_in(stage - 1).size)
  } else if at + by >= steps.size {
    move(id, stage + 1, 0)
  } else {
    move(id, stage, at + by)
  }
}

pub fn move_label(id: Int, across: Int, down: Int) {
  if across == 0 and down == 0 { return }
  pin = viewing.strip.nudged(id, across, down).figure(id)?.pin()
  desk.change_variant(it => it.pin(id, pin))
}

pub fn delete_selected() {
  id = @selected_id else return
  desk.change_variant(it => it.remove(id))
  select(none)
}

pub fn undo() {
  @first_key = none
  viewing.show_changed_stage(desk.go_back(), @selected_id)
}

pub fn redo() {
  @first_key = none
  viewing.show_changed_stage(desk.go_forward(), @selected_id)
}
