// A dialog that has a form in it.
import form_state
import widgets/dialog

// A dialog is modal, so there's only ever one such form.
const form_id = "dialog-form"

// A click outside or Escape may be a slip, so it asks first if its `DialogForm` has changed.
pub view FormDialog(label: Str, on.close, children: view()) {
  action dismiss() {
    skip if running

    if not form_state.is_dirty(form_id) { return on.close() }
    if await dialog.confirm(
      "Discard what you've entered?",
      accept: "Discard",
      decline: "Keep editing",
      is_destructive: true,
    ) {
      on.close()
    }
  }

  <dialog.Dialog aria-label={label} on.close={dismiss()}>children()</dialog.Dialog>
}

// The form that goes in a `FormDialog`. Its children are its fields.
pub view DialogForm(submit_label: Str, on.cancel, children: view(), ...form) {
  <form id={form_id} ...>
    children()
    <footer>
      <button type="button" on.click={on.cancel()}>"Cancel"</button>
      <button class="primary">{submit_label}</button>
    </footer>
  </form>
}
