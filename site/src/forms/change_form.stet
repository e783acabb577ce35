// The dialog that every change is made in.
import widgets/dialog
import ../desk
import ../popup
import ../rules/hospital { Change }
import ../saves
import ../words

// `change` is none until the fields are filled in. `done` is what's said once it has been made.
pub view ChangeForm(title: Str, accept: Str, change: Change?, done: Str, children: view()) {
  var refused: (Change, Text)? = none

  fn submit() {
    wanted = change else return

    // A dialog that's outdated closes by itself, and says why.
    saves.catch_up()
    if popup.why_outdated is not none { return }

    desk.apply(wanted) catch refusal {
      @refused = (wanted, words.explain(refusal))
      return
    }

    popup.finish(done)
  }

  // A stray click outside an AlertDialog doesn't close it, so a half-entered count isn't lost.
  <dialog.AlertDialog aria-label={title} on.close={popup.close()}>
    <form on.submit={submit()}>
      <h2>{title}</h2>
      children()
      if @refused is some((attempt, reason)) and change == attempt {
        <p class="alert danger" role="alert">{reason}</p>
      }
      <footer>
        <button type="button" on.click={popup.close()}>"Cancel"</button>
        <button class="primary">{accept}</button>
      </footer>
    </form>
  </dialog.AlertDialog>
}
