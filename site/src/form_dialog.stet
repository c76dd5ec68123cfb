// A dialog that has a form in it.
import form_state
import widgets/dialog

// A click outside or Escape may be a slip, so it asks first if the form with this id has changed.
pub view FormDialog(label: Str, form_id: Str, on.close, children: view()) {
  action dismiss() {
    skip if running

    if not form_state.is_dirty(form_id) { return on.close() }
    if await dialog.confirm(
      "Discard what you've entered?",
      accept: "Discard",
      decline: "Keep editing",
      is_destructive: true,
    ) {
      on.close()
    }
  }

  <dialog.Dialog aria-label={label} on.close={dismiss()}>children()</dialog.Dialog>
}
