// The message that goes out with the draft, and tells each councillor what to read.
import time
import ./book { Book }
import ./meeting { Entry }
import ./post { Mailing, has_its_number_if_new }
import ./tally { Share, share_of }
import ./wording

// `not_sent` has the items that marking it would record as sent. The text doesn't give their
// wording, so this is what shows that another tab has changed one.
pub data CoveringNote { text: Text, not_sent: List<Entry> }

pub fn covering_note_for(book: Book) -> CoveringNote {
  not_sent = book.meeting.entries().filter(entry => {
    Mailing.covering_note.sends(book.checkers[entry.id].who(), book.post.stage(entry.id))
  })

  CoveringNote { text: text_for(book), not_sent }
}

// Returns false if the note that the clerk saw is out of date.
pub fn mark_sent(edit book: Book, seen: CoveringNote, today: time.Date) -> Bool {
  claim result == (covering_note_for(old book) == seen)
  claim if not result { identical(book, old book) }
  claim identical(book.meeting, (old book).meeting)
    and identical(book.checkers, (old book).checkers)
  claim every id, was in (old book).post.sent { book.post.sent.get(id) == was }
  claim every id, sending in book.post.sent {
    (old book).post.sent.get(id) == sending
      or seen.not_sent.any(it => it.id == id and it.item == sending.item)
  }

  claim every entry in seen.not_sent { has_its_number_if_new((old book).post, book.post, entry) }

  if covering_note_for(book) != seen { return false }

  // Without this step, the claim that only those items are sent needs a long search.
  prove every id, item in book.meeting.items {
    if book.checkers[id] != :nobody and not book.post.sent.has(id) {
      seen.not_sent.any(it => it.id == id and it.item == item)
    }
  }

  book.mark_sent(:covering_note, today)
  true
}

fn text_for(book: Book) -> Text {
  var paragraphs: List<Text> = [
    wording.letterhead(book.meeting.heading),
    "Please read the items under your name closely. You heard all of each, and nobody else has been asked to check them.",
  ]

  for seat in book.meeting.seats() {
    share = share_of(book, seat.id)
    if share.entries.size > 0 { paragraphs.push(paragraph(seat.councillor.name, share)) }
  }

  unchecked = share_of(book, none)
  if unchecked.entries.size > 0 { paragraphs.push(paragraph("Nobody eligible", unchecked)) }
  paragraphs.join("\n\n")
}

fn paragraph(name: Str, share: Share) -> Text {
  lines = share.entries.map(entry => "  {entry.number} {entry.item.title}")
  "{name} ({wording.words(share.words)})\n{lines.join("\n")}"
}
