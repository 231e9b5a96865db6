// The row of variants, with the menus that add to it and change it.
import icons { Icon }
import uploads
import widgets/dialog
import widgets/menus { Menu, MenuItem }
import widgets/tabs
import widgets/toasts
import ../desk
import ../rules/starters { Starter }
import ../rules/variant { Name }
import ../sharing
import ../viewing
import ./name_dialog { NameDialog }

// `children` shows the open variant.
pub view Variants(children: view()) {
  var is_renaming = false

  <div class="variant-bar">
    <tabs.Tabs
      id="variants"
      aria-label="Variants"
      items={List.filled_by(desk.work.variants.size, at => at)}
      selected={desk.work.open}
      on.select={desk.open_variant(value)}
    >
      view label(at) { {desk.work.variants.get(at)?.title() else ""} }
    </tabs.Tabs>
    <NewMenu/>
    <VariantMenu on.rename={@is_renaming = true}/>
    <uploads.FileButton
      class="ghost small"
      accept=".json"
      on.files={for file in value { sharing.open_file(file) }}
    >
      <Icon name={icons.folder_open}/>"Open a file"
    </uploads.FileButton>
  </div>
  <tabs.Panel id="variants">children()</tabs.Panel>
  if @is_renaming {
    <NameDialog
      key={viewing.variant_key}
      label="Rename this variant"
      name={desk.variant.title()}
      max_length={variant.max_name}
      is_required={true}
      on.rename={rename_open(value)}
      on.close={@is_renaming = false}
    />
  }
}

view NewMenu() {
  <Menu class="ghost small">
    view label() { <Icon name={icons.plus}/>"New variant" }
    <MenuItem on.click={desk.add_variant(desk.variant)}>"Copy of this one"</MenuItem>
    <hr/>
    for starter in Starter.all {
      <MenuItem on.click={desk.add_variant(starter.variant())}>{starter.label}</MenuItem>
    }
  </Menu>
}

view VariantMenu(on.rename) {
  <Menu class="ghost small">
    view label() { <Icon name={icons.pencil}/>"This variant" }
    <MenuItem on.click={on.rename()}>"Rename…"</MenuItem>
    <MenuItem on.click={sharing.save_file()}>"Save as a file"</MenuItem>
    <MenuItem on.click={desk.change_variant(it => it.unpin_all())}>"Put all labels back"</MenuItem>
    <MenuItem disabled={desk.work.variants.size == 1} on.click={ask_to_delete()}>"Delete"</MenuItem>
  </Menu>
}

const undo_warning =
  "Undo can’t bring it back after the page is reloaded, closed or used in another tab."

// Another tab can open or change any variant while the question is showing.
action ask_to_delete() {
  skip if running

  seen = copy desk.work
  name = "“{seen.variant().title()}”"
  detail = "It has {seen.variant().steps.size.with_noun("step", "steps")}. {undo_warning}"
  if not await dialog.confirm(
    "Delete {name}?",
    detail: detail,
    accept: "Delete",
    is_destructive: true,
  ) {
    return
  }

  if desk.change(it => it = it.without(seen.open, seen.variants)) {
    toasts.show("Deleted {name}.")
  } else {
    toasts.show(
      "{name} wasn’t deleted here, since the variants changed while you were asked.",
      kind: :warning,
    )
  }
}

fn rename_open(typed: Str) {
  name = Name.of(typed) else return
  desk.change_variant(it => it.rename(name))
}
