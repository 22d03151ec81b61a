// What each councillor has to read, and how one sharing differs from another.
import ./book { Book }
import ./eligibility { obstacle }
import ./meeting { CouncillorId, Entry, ItemId }
import ./wording

pub data Share { entries: List<Entry>, words: Int }

// With none for `who`, this is what nobody is eligible to check.
pub fn share_of(book: Book, who: CouncillorId?) -> Share {
  entries = book.meeting.entries().filter(entry => book.checkers[entry.id].who() == who)
  words = entries.sum(entry => entry.item.words)
  Share { entries, words }
}

pub fn Share.numbers(self) -> List<Text> { @entries.map(entry => "{entry.number}") }

pub fn count_pins(book: Book) -> Int { book.checkers.count((_, checker) => checker is :pinned(_)) }

pub fn verdict(book: Book) -> Text {
  if book.awaits_sharing { return "The pins have changed since this was shared out." }
  if book.could_be_evener { return "What hasn’t gone out could be shared more evenly." }
  any_sent = not book.post.sent.is_empty()
  if not book.is_shared_exactly() {
    around = if any_sent { " around what has gone out" } else { "" }
    return "This is the most even sharing found{around}. There are too many to try them all."
  }

  match (count_pins(book) > 0, any_sent) {
    (false, false) => "This is as even as attendance permits."
    (true, false) => "This is as even as attendance and the pins permit."
    (false, true) => "This is as even as attendance and what has gone out permit."
    (true, true) => "This is as even as attendance, the pins and what has gone out permit."
  }
}

// How many items have passed from one councillor to another.
pub fn count_moved(before: Book, after: Book) -> Int {
  after.checkers.count((id, checker) => {
    before.checkers.get(id)?.who() is some(was) and checker.who() is some(now) and was != now
  })
}

pub data LostPin { key item: ItemId, title: Text, why: Text }

// Each pin that a correction has taken out of an item that's still in the book.
pub fn lost_pins(before: Book, after: Book) -> List<LostPin> {
  var lost = List<LostPin>()
  for entry in after.meeting.entries() {
    some(:pinned(who)) = before.checkers.get(entry.id) else continue
    found = obstacle(after.meeting, who, entry.id) else continue
    why = match after.meeting.councillors.get(who) {
      some(councillor) => "{councillor.name} {wording.reason(found)}"
      none => "its checker has been removed"
    }

    lost.push(LostPin { item: entry.id, title: entry.item.title, why })
  }

  lost
}

pub fn LostPin.is_still_out(self, book: Book) -> Bool {
  book.checkers.get(@item) is not some(:pinned(_))
}

// The number is looked up afresh, since the old one may have passed to an item that's pinned.
pub fn LostPin.notice(self, entries: [Entry]) -> Text {
  what = match entries.first_where(entry => entry.id == @item) {
    some(entry) => "minute {entry.number}"
    none => "“{@title}”"
  }

  "The pin on {what} has come out, because {@why}."
}
