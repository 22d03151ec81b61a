// How far the checking has got.
import time
import ./book { Book }
import ./letter { letter_to }
import ./meeting { Entry, Seat }

// The Sent items that went to one councillor on one day.
pub data Awaited { seat: Seat, date: time.Date, numbers: List<Text> }

pub data Progress {
  agreed: Int,
  with_a_checker: Int,
  letters_due: List<Seat>,
  awaited: List<Awaited>,
  queried: List<Entry>,
}

pub fn progress_of(book: Book) -> Progress {
  (entries, seats) = (book.meeting.entries(), book.meeting.seats())
  Progress {
    agreed: entries.count(entry => book.post.stage(entry.id) == :agreed),
    with_a_checker: entries.count(entry => book.checkers[entry.id] != :nobody),
    letters_due: seats.filter(seat => letter_to(book, seat.id)?.is_due() == true),
    awaited: seats.flat_map(seat => awaited_from(book, seat, entries)),
    queried: entries.filter(entry => book.post.stage(entry.id) == :queried),
  }
}

fn awaited_from(book: Book, seat: Seat, entries: [Entry]) -> List<Awaited> {
  var by_date = Map<time.Date, List<Text>>()
  for entry in entries {
    sending = book.post.sent.get(entry.id) else continue
    if sending.to == seat.id and sending.stage == :sent {
      by_date.get_or_insert(sending.date, []).push("{entry.number}")
    }
  }

  by_date.map((date, numbers) => Awaited { seat, date, numbers }).sorted_by(it => it.date)
}
