// A letter or the covering note, as the clerk is shown it.
import time
import ./book { Book }
import ./covering_note { CoveringNote, covering_note_for }
import ./letter { Letter, letter_to }
import ./post { Mailing }

// A letter is none once its councillor has been removed.
pub type Message = letter(Letter?) | covering_note(CoveringNote)

pub fn message_for(book: Book, mailing: Mailing) -> Message {
  match mailing {
    :letter(who) => :letter(letter_to(book, who))
    :covering_note => :covering_note(covering_note_for(book))
  }
}

pub fn Message.title(self) -> Text {
  match self {
    :letter(some(it)) => "Letter to {it.name}"
    :letter(none) => "Letter"
    :covering_note(_) => "Covering note"
  }
}

pub fn Message.text(self) -> Text? {
  match self {
    :letter(found) => found.map(it => it.text())
    :covering_note(it) => it.text
  }
}

pub fn Message.can_be_marked(self) -> Bool {
  match self {
    :letter(found) => found is some(it) and not it.is_empty()
    :covering_note(it) => not it.not_sent.is_empty()
  }
}

pub fn Message.can_be_copied(self) -> Bool { self is :covering_note(_) or @can_be_marked() }

// Returns false if what the clerk saw is out of date.
pub fn mark_sent(edit book: Book, seen: Message, today: time.Date) -> Bool {
  match seen {
    :letter(found) => found is some(it) and letter.mark_sent(edit book, it, today)
    :covering_note(it) => covering_note.mark_sent(edit book, it, today)
  }
}
