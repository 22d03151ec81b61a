import widgets/toasts
import ../actions/marking
import ../desk
import ../forms/frame { refuse }
import ../rules/covering_note { covering_note_for }
import ../rules/progress { progress_of }
import ../rules/wording
import ./message { Message }

pub view Note(on.close) {
  live latest = covering_note_for(desk.book)

  // What she opened or last copied, which is what she has sent.
  var seen = covering_note_for(desk.book)
  var problem: Text? = none

  fn look_again() {
    desk.catch_up()
    @seen = @latest
  }

  task catch_up { look_again() }

  fn copy_out() {
    look_again()
    @problem = none
    message.copy_out("note", @seen.text)
  }

  fn mark() {
    @problem = marking.mark_all_sent(@seen).map(why => refuse(why))
    if @problem is not none { return look_again() }
    due = progress_of(desk.book).letters_due
    toasts.show(
      wording.covering_note_marked(due),
      kind: if due.is_empty() { :success } else { :warning },
    )
    on.close()
  }

  <Message
    title="Covering note"
    text={@latest.text}
    problem={@problem}
    on.copy_out={copy_out()}
    on.close={on.close()}
  >
    <button disabled={@latest.not_sent.is_empty()} on.click={mark()}>"Mark all as sent"</button>
  </Message>
}
