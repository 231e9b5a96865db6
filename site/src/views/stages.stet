// The controls that add a stage, and change the one that's shown.
import icons { Icon }
import widgets/menus { Menu, MenuItem }
import ../desk
import ../editor
import ../rules/variant { StageName }
import ../viewing
import ./name_dialog { NameDialog }

fn add() {
  seed = desk.stage_seed()
  desk.change_variant(it => it.add_stage(seed: seed))
  editor.choose_stage(desk.variant.stages.size - 1)
}

fn rename(stage: Size, typed: Str) {
  name = StageName.of(typed) else return
  desk.change_variant(it => it.rename_stage(stage, name))
}

fn swap_with_previous(stage: Size) { desk.change_variant(it => it.swap_with_previous(stage)) }

fn join_to_previous(stage: Size) {
  desk.change_variant(it => it.join_to_previous(stage))
  viewing.show_stage(stage - 1)
}

pub view StageBar() {
  var is_renaming = false

  <div class="row stage-bar">
    <button class="ghost small" on.click={add()}><Icon name={icons.plus}/>"New stage"</button>
    <Menu class="ghost small">
      view label() { <Icon name={icons.pencil}/>"This stage" }
      <MenuItem on.click={@is_renaming = true}>"Rename stage…"</MenuItem>
      <MenuItem disabled={viewing.stage == 0} on.click={swap_with_previous(viewing.stage)}>
        "Move stage earlier"
      </MenuItem>
      <MenuItem
        disabled={viewing.stage == desk.strips.size - 1}
        on.click={swap_with_previous(viewing.stage + 1)}
      >
        "Move stage later"
      </MenuItem>
      <MenuItem disabled={viewing.stage == 0} on.click={join_to_previous(viewing.stage)}>
        "Join to the stage before"
      </MenuItem>
    </Menu>
  </div>
  if @is_renaming {
    <NameDialog
      key={viewing.stage_key}
      label="Rename this stage"
      name={desk.variant.stages[viewing.stage].name}
      max_length={variant.max_stage_name}
      is_required={false}
      on.rename={rename(viewing.stage, value)}
      on.close={@is_renaming = false}
    />
  }
}
