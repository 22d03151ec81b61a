// The book that lies open, which is saved in the browser. Other files change it only through here.
import storage
import ./rules/book { Book }
import ./rules/sample { sample_meeting }

live saved = storage.slot("minute-book", Book(sample_meeting()))

pub live book = @saved.value
pub live meeting = @book.meeting
pub live entries = @meeting.entries()
pub live seats = @meeting.seats()
