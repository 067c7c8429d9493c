// Parts for a form that opens over a screen.
import widgets/dialog

pub view FormDialog(title: Str, on.close, children: view()) {
  var has_entries = false

  // Escape or a click outside may be a slip, unlike a press of Cancel.
  fn dismiss() {
    may_close = not @has_entries
      or await dialog.confirm(
        "Discard what you've entered?",
        accept: "Discard",
        decline: "Keep editing",
        is_destructive: true,
      )

    if may_close { await on.close() }
  }

  <dialog.Dialog
    aria-label={title}
    class="form-dialog"
    on.input={@has_entries = true}
    on.close={await dismiss()}
  >
    <h2>{title}</h2>
    children()
  </dialog.Dialog>
}

pub view FormButtons(submit: Str, on.cancel) {
  <footer>
    <button type="button" on.click={on.cancel()}>"Cancel"</button>
    <button class="primary">{submit}</button>
  </footer>
}
