// The message that goes out with the draft, and tells each councillor what to read.
import time
import ./book { Book }
import ./meeting { Entry }
import ./post { has_its_number_if_new }
import ./tally { Share, share_of }
import ./wording

// The note, and the items that marking it would record as sent. The note doesn't give their
// wording.
pub data Circular { text: Text, due: List<Entry> }

pub fn circular(book: Book) -> Circular {
  due = book.meeting.entries().filter(entry => {
    book.checkers[entry.id] != :nobody and book.post.stage(entry.id) == :not_sent
  })

  Circular { text: covering_note(book), due }
}

// Returns false if what she saw is out of date.
pub fn mark_all_sent(edit book: Book, seen: Circular, today: time.Date) -> Bool {
  claim result == (circular(old book) == seen)
  claim if not result { identical(book, old book) }
  claim identical(book.meeting, (old book).meeting)
    and identical(book.checkers, (old book).checkers)
  claim every id, was in (old book).post.sent { book.post.sent.get(id) == was }
  claim every id, sending in book.post.sent {
    (old book).post.sent.get(id) == sending
      or seen.due.any(it => it.id == id and it.item == sending.item)
  }

  claim every entry in seen.due { has_its_number_if_new((old book).post, book.post, entry) }

  if circular(book) != seen { return false }

  // Without this step, the claim that only what was due is sent needs a long search.
  prove every id, item in book.meeting.items {
    if book.checkers[id] != :nobody and not book.post.sent.has(id) {
      seen.due.any(it => it.id == id and it.item == item)
    }
  }

  book.mark_sent(none, today)
  true
}

fn covering_note(book: Book) -> Text {
  var paragraphs: List<Text> = [
    wording.letterhead(book.meeting.heading),
    "Please read the items under your name closely. You heard all of each, and nobody else has been asked to check them.",
  ]

  for seat in book.meeting.seats() {
    share = share_of(book, seat.id)
    if share.entries.size > 0 { paragraphs.push(paragraph(seat.councillor.name, share)) }
  }

  unchecked = share_of(book, none)
  if unchecked.entries.size > 0 { paragraphs.push(paragraph("Nobody eligible", unchecked)) }
  paragraphs.join("\n\n")
}

fn paragraph(name: Str, share: Share) -> Text {
  lines = share.entries.map(entry => "  {entry.number} {entry.item.title}")
  "{name} ({wording.words(share.words)})\n{lines.join("\n")}"
}
