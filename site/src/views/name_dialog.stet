import widgets/dialog

// Asks for a new name. `on.rename` hears it without spaces at its ends.
pub view NameDialog(
  label: Str,
  name: Str,
  max_length: Int,
  is_required: Bool,
  on.rename: Text,
  on.close,
) {
  var typed: Text = name

  fn rename() {
    on.rename(@typed.trim())
    on.close()
  }

  <dialog.Dialog aria-label={label} on.close={on.close()}>
    <form on.submit={rename()}>
      <label>
        "Name"
        <input autofocus required={is_required} maxlength={max_length} value={edit @typed}/>
      </label>
      <footer>
        <button type="button" on.click={on.close()}>"Cancel"</button>
        <button class="primary" disabled={is_required and @typed.is_blank()}>"Rename"</button>
      </footer>
    </form>
  </dialog.Dialog>
}
