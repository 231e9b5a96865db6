// The controls that add a stage, and change the one that's shown.
import icons { Icon }
import widgets/menus { Menu, MenuItem }
import ../desk
import ../rules/variant
import ../staging
import ../viewing
import ./name_dialog { NameDialog }

pub view StageBar() {
  var is_renaming = false

  <div class="row stage-bar">
    <button class="ghost small" on.click={staging.add()}>
      <Icon name={icons.plus}/>"New stage"
    </button>
    <Menu class="ghost small">
      view label() { <Icon name={icons.pencil}/>"This stage" }
      <MenuItem on.click={@is_renaming = true}>"Rename stage…"</MenuItem>
      <MenuItem disabled={viewing.stage == 0} on.click={staging.move_earlier()}>
        "Move stage earlier"
      </MenuItem>
      <MenuItem disabled={viewing.stage == desk.strips.size - 1} on.click={staging.move_later()}>
        "Move stage later"
      </MenuItem>
      <MenuItem disabled={viewing.stage == 0} on.click={staging.join_to_previous()}>
        "Join to the stage before"
      </MenuItem>
    </Menu>
  </div>
  if @is_renaming {
    <NameDialog
      key={viewing.stage_key}
      label="Rename this stage"
      name={desk.variant.stages[viewing.stage].name}
      max_length={variant.max_stage_name}
      is_required={false}
      on.rename={staging.rename(value)}
      on.close={@is_renaming = false}
    />
  }
}
