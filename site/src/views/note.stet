import widgets/dialog
import widgets/toasts
import ../desk
import ../rules/covering_note { covering_note }

pub view Note(on.close) {
  live text = covering_note(desk.book)

  task catch_up { desk.catch_up() }

  <dialog.Dialog class="note" aria-label="Covering note" on.close={on.close()}>
    <h2>"Covering note"</h2>
    <pre tabindex="0">{@text}</pre>
    <footer>
      <button on.click={on.close()}>"Close"</button>
      <button class="primary" autofocus on.click={copy_out()}>"Copy for an email"</button>
    </footer>
  </dialog.Dialog>
}

action copy_out() {
  skip if running

  desk.catch_up()
  if await Clipboard.write(covering_note(desk.book)) {
    toasts.show("The note is copied.", kind: :success)
  } else {
    toasts.show("This browser wouldn’t copy it. Select the text instead.", kind: :error)
  }
}
