// The frame of the forms for a pass, a bundle and a spell, all of which need a first day.
import time { Date }
import widgets/dialog

// `on.save` gets the first day, and isn't called without one. `problem` says why the form wasn't
// saved, until she changes a field.
pub view FormDialog(
  title: Str,
  first_day: Date?,
  edit problem: Text,
  children: view(),
  on.save: Date,
  on.close,
) {
  fn submit() {
    if first_day is some(day) { on.save(day) } else { @problem = "Choose the first day." }
  }

  // A click outside would close a plain Dialog, and lose what she has typed.
  <dialog.AlertDialog role="dialog" aria-labelledby="dialog-title" on.close={on.close()}>
    <form on.submit={submit()} on.input={@problem = ""}>
      <h2 id="dialog-title">{title}</h2>
      children()
      if not @problem.is_empty() { <p class="alert danger" role="alert">{@problem}</p> }
      <footer>
        <button type="button" on.click={on.close()}>"Cancel"</button>
        <button class="primary">"Save"</button>
      </footer>
    </form>
  </dialog.AlertDialog>
}
