// Takes a reply only for an item that's still as the clerk saw it. Otherwise an agreement could be
// put down to another councillor, or to other wording.
import ./book { Book }
import ./meeting { Entry, Heading, ItemId }
import ./post { Comment, Reply, ReplyError, Sending }

// An item that has gone out, and all that the form for its reply rests on.
pub data Enquiry { heading: Heading, entry: Entry, name: Text, sending: Sending, comment: Comment? }

pub fn enquiry_about(book: Book, id: ItemId) -> Enquiry? {
  sending = try book.post.sent.get(id)
  Enquiry {
    heading: book.meeting.heading,
    entry: try book.meeting.entries().first_where(entry => entry.id == id),
    name: book.meeting.councillors[sending.to].name,
    sending,
    comment: book.post.comments.get(id),
  }
}

pub fn record_reply(edit book: Book, seen: Enquiry, reply: Reply) {
  claim if succeeds {
    (old book).post.sent.get(seen.entry.id) == seen.sending
      and book.checkers.get(seen.entry.id)?.who() == seen.sending.to
      and book.meeting.items.get(seen.entry.id) == seen.entry.item
  }

  check(book, seen)
  book.record_reply(seen.entry.id, reply)
}

pub fn take_back_reply(edit book: Book, seen: Enquiry) {
  check(book, seen)
  book.take_back_reply(seen.entry.id)
}

fn check(book: Book, seen: Enquiry) {
  if enquiry_about(book, seen.entry.id) != seen { fail ReplyError.out_of_date }
}
