// Reads a book from a file, which may have been edited by hand.
import json
import ./rules/book { Book }

pub data Opened { book: Book, was_uneven: Bool }

pub fn open(text: Str) -> Opened? {
  claim if result is some(opened) { opened.book.is_as_even_as_it_says() }

  Opened { book: try json.try_decode<Book>(text), was_uneven: false }
}
