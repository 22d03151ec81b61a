// Putting the open book away for a blank one, the sample, a file or the next meeting.
import widgets/dialog
import ../desk
import ../rules/book { Book }
import ../rules/meeting { Heading }
import ../rules/post { Post }

pub type Replacement = next_meeting | other(Book)

// Undo doesn't outlast a reload, so this asks before it puts away any work of the clerk's own.
pub action open_instead(replacement: Replacement) {
  skip if running

  if desk.catch_up() == :unreadable { return }
  if is_the_clerks_work()
      and not await dialog.confirm(
        "Replace this meeting?",
        detail: "This browser keeps one meeting at a time.",
        accept: "Replace",
        is_destructive: true,
      ) {
    return
  }

  desk.replace_book(latest => match replacement {
    :next_meeting => Book(latest.meeting.following())
    :other(given) => given
  })
}

fn is_the_clerks_work() -> Bool {
  if desk.book.post != Post {} { return true }
  not desk.is_sample
    and (desk.entries.size + desk.seats.size > 0 or desk.meeting.heading != Heading {})
}
