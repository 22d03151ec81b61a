// The message that goes out with the draft, and tells each councillor what to read.
import ./book { Book }
import ./tally { Share, share_of }
import ./wording

pub fn covering_note(book: Book) -> Text {
  var paragraphs: List<Text> = [
    wording.letterhead(book.meeting.heading),
    "Please read the items under your name closely. You heard all of each, and nobody else has been asked to check them.",
  ]

  for seat in book.meeting.seats() {
    share = share_of(book, seat.id)
    if share.entries.size > 0 { paragraphs.push(paragraph(seat.councillor.name, share)) }
  }

  unchecked = share_of(book, none)
  if unchecked.entries.size > 0 { paragraphs.push(paragraph("Nobody eligible", unchecked)) }
  paragraphs.join("\n\n")
}

fn paragraph(name: Str, share: Share) -> Text {
  lines = share.entries.map(entry => "  {entry.number} {entry.item.title}")
  "{name} ({wording.words(share.words)})\n{lines.join("\n")}"
}
