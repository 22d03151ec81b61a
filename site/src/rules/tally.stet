// What each councillor has to read, and how one sharing differs from another.
import ./book { Book }
import ./meeting { CouncillorId, Entry, ItemId }

pub data Share { entries: List<Entry>, words: Int }

// With none for `who`, this is what nobody is eligible to check.
pub fn share_of(book: Book, who: CouncillorId?) -> Share {
  entries = book.meeting.entries().filter(entry => book.checkers[entry.id].who() == who)
  words = entries.sum(entry => entry.item.words)
  Share { entries, words }
}

pub fn Share.numbers(self) -> List<Text> { @entries.map(entry => "{entry.number}") }

pub fn count_pins(book: Book) -> Int { book.checkers.count((_, checker) => checker is :pinned(_)) }

// The items that have passed from one councillor to another.
pub fn moved(before: Book, after: Book) -> List<ItemId> {
  after.checkers.keys().filter(id => {
    before.checkers.get(id)?.who() is some(was)
      and after.checkers[id].who() is some(now)
      and was != now
  })
}
