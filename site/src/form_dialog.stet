// A dialog round a form, whose typing isn't lost to a stray click or key.
import widgets/dialog

// A click outside does nothing, and once anything has been entered, Escape asks first.
pub view FormDialog(on.close, children: view(), ...dialog) {
  // `form_state.is_dirty` would miss a named field beside a draft, such as a correction's note.
  var has_entry = false

  fn ask_to_close() {
    if not @has_entry
        or await dialog.confirm(
          "Discard what you've entered?",
          accept: "Discard",
          decline: "Keep editing",
          is_destructive: true,
        ) {
      await on.close()
    }
  }

  <dialog.AlertDialog on.input={@has_entry = true} on.close={await ask_to_close()} ...>
    children()
  </dialog.AlertDialog>
}
