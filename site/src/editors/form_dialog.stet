// The frame that every editor shares.
import widgets/dialog
import ../navigation
import ../rules/problem { Problem }
import ../rules/refusal { Refusal }
import ../store

// Makes a change and closes the editor, or else returns why the change was refused.
pub fn submit(make_change: pure fn(edit Problem) fails Refusal) -> Text? {
  store.change(make_change) catch refusal { return "{refusal}" }
  navigation.close_editor()
  none
}

// A click outside doesn't close it, since that would lose what has been typed.
pub view FormDialog(
  title: Str,
  accept: Str,
  complaint: Text?,
  on.submit,
  children: view(),
  can_submit: Bool = true,
) {
  <dialog.AlertDialog aria-label={title} class="editor" on.close={navigation.close_editor()}>
    <form on.submit={on.submit()}>
      <h2>{title}</h2>
      children()
      if complaint is some(message) { <p class="alert danger" role="alert">{message}</p> }
      <footer>
        <button type="button" on.click={navigation.close_editor()}>"Cancel"</button>
        <button class="primary" disabled={not can_submit}>{accept}</button>
      </footer>
    </form>
  </dialog.AlertDialog>
}
