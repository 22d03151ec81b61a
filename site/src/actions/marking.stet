// Marking a letter or the covering note as sent.
import locale
import widgets/toasts
import ../desk
import ../rules/message { Message }
import ../rules/progress { progress_of }
import ../rules/wording

// Returns the problem that stopped it, if any.
pub fn try_to_mark(seen: Message) -> Text? {
  if desk.catch_up() == :unreadable {
    return "The meeting that was saved here can’t be read. Close this, and see the warning."
  }

  today = locale.local_date(Clock.now()) else panic("the browser doesn't know its own time zone")
  var is_marked = false
  desk.change(it => is_marked = message.mark_sent(edit it, seen, today))
  if not is_marked {
    what = if seen is :letter(_) { "this letter" } else { "the note or its items" }
    return "Another tab has changed {what}, so nothing is marked. Look at it again before you send it."
  }

  announce(seen)
  none
}

fn announce(marked: Message) {
  match marked {
    :letter(_) => toasts.show("The letter is marked as sent.", kind: :success)
    :covering_note(_) => {
      due = progress_of(desk.book).letters_due
      toasts.show(
        wording.covering_note_marked(due),
        kind: if due.is_empty() { :success } else { :warning },
      )
    }
  }
}
