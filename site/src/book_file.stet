// Reads a book from a file, which may have been edited by hand.
import json
import ./rules/book { Book }
import ./rules/meeting { Meeting }
import ./rules/names
import ./rules/sharing { keeps_pins }

pub data Opened { book: Book, was_uneven: Bool }

pub fn open(text: Str) -> Opened? {
  claim if result is some(opened) { opened.book.is_as_even_as_it_says() }

  // It's strict because skipping a misspelt "arrived" would put a latecomer in the room.
  saved = json.decode_strict<Book>(text) catch _ { return none }
  if not saved.meeting.has_sound_ids() or not has_sound_names(saved.meeting) { return none }
  evened = even_out(saved)
  Opened { book: evened, was_uneven: evened != saved }
}

// Shares a book out again if the page would call it as even as can be.
fn even_out(take saved: Book) -> Book {
  claim result.is_as_even_as_it_says()
  claim identical(result.meeting, (old saved).meeting)
  claim keeps_pins(result.meeting, (old saved).checkers, result.checkers)

  if saved.is_settled() and saved.is_shared_exactly() { saved.reshare() }
  saved
}

fn has_sound_names(record: Meeting) -> Bool {
  names.are_sound(record.councillors.map((_, councillor) => copy councillor.name))
}
