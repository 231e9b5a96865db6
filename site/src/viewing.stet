// What the tuner is looking at: a screen, the stage that Design shows, and any one stage that's
// chosen in Print. None of it is saved or undone, so each browser tab has its own.
//
// A choice of a stage is kept wherever that stage is moved. It's forgotten for good once the stage
// is gone or another variant is opened, and Print's is also forgotten when she leaves that screen.
// With no choice, Design shows the first stage, and Print gives them all.
import ./desk

pub table Screen | label: Str {
  design         | "Design"
  compare        | "Compare"
  print          | "Print"
}

// Variants have no ids. A position alone wouldn't do, since a deleted variant's neighbor takes it.
pub data VariantKey { position: Size, out_of: Size }

// A stage's id tells it only from the other stages of its own variant.
pub data StageKey { variant: VariantKey, id: Int }

pub var screen = Screen.design
var design_choice: StageKey? = none
var print_choice: StageKey? = none

pub live stage = position_of(@design_choice) else 0
pub live strip = desk.strips[@stage]
pub live stage_to_print = position_of(@print_choice)

// Whatever has to start afresh when another variant or stage is shown can watch one of these.
pub live variant_key = VariantKey { position: desk.work.open, out_of: desk.work.variants.size }
pub live stage_key = key_of(@stage)

fn key_of(at: Size) -> StageKey {
  StageKey { variant: @variant_key, id: desk.variant.stages[at].id }
}

fn position_of(choice: StageKey?) -> Size? {
  chosen = try choice
  if chosen.variant == @variant_key { desk.variant.stage_position(chosen.id) } else { none }
}

pub fn show_screen(wanted: Screen) { @screen = wanted }

pub fn show_stage(at: Size) { @design_choice = key_of(at) }

pub fn choose_stage_to_print(at: Size?) { @print_choice = at.map(it => key_of(it)) }

// Of the stages that Undo or Redo has changed, she'd rather see the one with her selected step, or
// else stay where she is.
pub fn show_changed_stage(changed: [Size], selected_id: Int?) {
  show_stage(
    changed.min_by(at => (desk.strips[at].figure(selected_id) is none, at != @stage)) else return
  )
}

// The stage that's shown becomes the choice, so an older one can't apply again when Undo brings its
// stage back, or its variant is opened again.
task forget_old_design_choice {
  restart on @stage_key

  show_stage(@stage)
}

// By the time that the stage comes back, she has seen that every stage is printed.
task forget_old_print_choice {
  run while @print_choice is not none and (@stage_to_print is none or @screen != :print)

  @print_choice = none
}
