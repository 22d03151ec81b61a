// Marking a letter or the covering note as sent.
import locale
import time
import ../desk
import ../rules/book { Book }
import ../rules/covering_note { CoveringNote }
import ../rules/letter { Letter }

// These two return the problem that stopped them, if any.
pub fn mark_letter_sent(seen: Letter?) -> Text? {
  mark(
    "this letter",
    (edit it, today) => seen is some(sent) and letter.mark_sent(edit it, sent, today),
  )
}

pub fn mark_all_sent(seen: CoveringNote) -> Text? {
  mark("the note or its items", (edit it, today) => covering_note.mark_sent(edit it, seen, today))
}

fn mark(what: Str, send: fn(edit Book, time.Date) -> Bool) -> Text? {
  if desk.catch_up() == :unreadable {
    return "The meeting that was saved here can’t be read. Close this, and see the warning."
  }

  today = locale.local_date(Clock.now()) else panic("the browser doesn't know its own time zone")
  var is_marked = false
  desk.change(it => is_marked = send(edit it, today))
  if is_marked { return none }
  "Another tab has changed {what}, so nothing is marked. Look at it again before you send it."
}
