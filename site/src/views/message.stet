// What the covering note and the letters share: a text to copy, and then to mark as sent.
import widgets/dialog
import widgets/toasts

pub view Message(
  title: Str,
  text: Str,
  problem: Text?,
  can_copy: Bool = true,
  on.copy_out,
  on.close,
  children: view(),
) {
  <dialog.Dialog class="message" aria-label={title} on.close={on.close()}>
    <h2>{title}</h2>
    <pre tabindex="0">{text}</pre>
    if problem is some(why) { <p class="problem" id="problem" role="alert">{why}</p> }
    <footer>
      <button on.click={on.close()}>"Close"</button>
      children()
      <button class="primary" autofocus disabled={not can_copy} on.click={on.copy_out()}>
        "Copy for an email"
      </button>
    </footer>
  </dialog.Dialog>
}

pub action copy_out(noun: Text, text: Text) {
  skip if running

  if await Clipboard.write(text) {
    toasts.show("The {noun} is copied.", kind: :success)
  } else {
    toasts.show("This browser wouldn’t copy it. Select the text instead.", kind: :error)
  }
}
