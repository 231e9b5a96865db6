// The edits that the tuner makes to the stages. Those that name no step are made to the stage
// that's shown.
import ./desk
import ./editor
import ./rules/variant { StageName }
import ./viewing

// A choice of a stage is kept by its id, and a frozen tab may still have chosen one that has gone.
// Counting up would give that id to the next new stage, so ids are drawn at random.
fn new_id() -> Int {
  loop {
    id = Random.below(1_000_000_000)
    if desk.variant.stage_position(id) is none { return id }
  }
}

pub fn start_at(step_id: Int) {
  at = desk.variant.position(step_id) else return
  id = new_id()
  desk.change_variant(it => it.divide_at(at, id))
  editor.select(step_id)
}

pub fn add() {
  id = new_id()
  desk.change_variant(it => it.add_stage(id))
  editor.choose_stage(desk.variant.stages.size - 1)
}

pub fn rename(typed: Str) {
  name = StageName.of(typed) else return
  stage = viewing.stage
  desk.change_variant(it => it.rename_stage(stage, name))
}

pub fn move_earlier() { swap_with_previous(viewing.stage) }

pub fn move_later() { swap_with_previous(viewing.stage + 1) }

fn swap_with_previous(stage: Size) { desk.change_variant(it => it.swap_with_previous(stage)) }

pub fn join_to_previous() {
  stage = viewing.stage
  desk.change_variant(it => it.join_to_previous(stage))
  viewing.show_stage(stage - 1)
}
