// The letter or the covering note that's open: a text to copy, and then to mark as sent.
import widgets/dialog
import widgets/toasts
import ../actions/marking
import ../desk
import ../forms/outcome { Reason, outcome }
import ../rules/message { message_for }
import ../rules/post { Mailing }

var chosen: Mailing? = none

pub fn open(mailing: Mailing) {
  desk.catch_up()
  @chosen = mailing
}

pub view OpenMessage() {
  if @chosen is some(mailing) {
    <MessageDialog key={mailing} mailing={mailing} on.close={@chosen = none}/>
  }
}

view MessageDialog(mailing: Mailing, on.close) {
  live latest = message_for(desk.book, mailing)
  live sending = outcome(on.close: on.close())

  // What the clerk opened or last copied, which is what she has sent.
  var seen = copy @latest

  fn copy_latest() {
    desk.catch_up()
    @seen = @latest
    @sending.show(none)
    if @seen.text() is some(text) { copy_out(noun(mailing), text) }
  }

  fn mark() {
    @sending.close_unless(marking.try_to_mark(@seen))
    if @sending.problem is not none { @seen = @latest }
  }

  <dialog.Dialog
    class="message"
    class.covering-note={mailing == :covering_note}
    aria-label={@latest.title()}
    on.close={on.close()}
  >
    <h2>{@latest.title()}</h2>
    <pre tabindex="0">{@latest.text() else "Another tab has removed this councillor."}</pre>
    <Reason problem={@sending.problem}/>
    <footer>
      <button on.click={on.close()}>"Close"</button>
      <button disabled={not @latest.can_be_marked()} on.click={mark()}>
        {mark_label(mailing)}
      </button>
      <button
        class="primary"
        autofocus
        disabled={not @latest.can_be_copied()}
        on.click={copy_latest()}
      >
        "Copy for an email"
      </button>
    </footer>
  </dialog.Dialog>
}

table noun(mailing: Mailing) -> Str {
  :letter(_)     => "letter"
  :covering_note => "note"
}

table mark_label(mailing: Mailing) -> Str {
  :letter(_)     => "Mark as sent"
  :covering_note => "Mark all as sent"
}

action copy_out(what: Text, text: Text) {
  skip if running

  if await Clipboard.write(text) {
    toasts.show("The {what} is copied.", kind: :success)
  } else {
    toasts.show("This browser wouldn’t copy it. Select the text instead.", kind: :error)
  }
}
