// What each councillor has to read, and how one sharing differs from another.
import ./book { Book }
import ./eligibility { obstacle }
import ./meeting { CouncillorId, Entry, ItemId }
import ./wording

pub data Share { entries: List<Entry>, words: Int }

// With none for `who`, this is what nobody is eligible to check.
pub fn share_of(book: Book, who: CouncillorId?) -> Share {
  entries = book.meeting.entries().filter(entry => book.checkers[entry.id].who() == who)
  words = entries.sum(entry => entry.item.words)
  Share { entries, words }
}

pub fn Share.numbers(self) -> List<Text> { @entries.map(entry => "{entry.number}") }

pub fn count_pins(book: Book) -> Int { book.checkers.count((_, checker) => checker is :pinned(_)) }

pub fn verdict(book: Book) -> Text {
  if book.awaits_sharing { return "The pins have changed since this was shared out." }
  if book.could_be_evener { return "What hasn’t gone out could be shared more evenly." }
  any_sent = not book.post.sent.is_empty()
  if not book.is_shared_exactly() {
    around = if any_sent { " around what has gone out" } else { "" }
    return "This is the most even sharing found{around}. There are too many to try them all."
  }

  match (count_pins(book) > 0, any_sent) {
    (false, false) => "This is as even as attendance permits."
    (true, false) => "This is as even as attendance and the pins permit."
    (false, true) => "This is as even as attendance and what has gone out permit."
    (true, true) => "This is as even as attendance, the pins and what has gone out permit."
  }
}

// The items that have passed from one councillor to another.
pub fn moved(before: Book, after: Book) -> List<ItemId> {
  after.checkers.keys().filter(id => {
    before.checkers.get(id)?.who() is some(was)
      and after.checkers[id].who() is some(now)
      and was != now
  })
}

// What a correction has taken from an item: its pin, or the checker that it had gone out to.
pub type Lost = pin | checker(CouncillorId)
pub data Loss { item: ItemId, what: Lost, title: Text, why: Text }

// Each such loss, among the items that are still in the book.
pub fn losses(before: Book, after: Book) -> List<Loss> {
  var lost = List<Loss>()
  for entry in after.meeting.entries() {
    who = before.checkers.get(entry.id)?.who() else continue
    found = obstacle(after.meeting, who, entry.id) else continue
    why = match after.meeting.councillors.get(who) {
      some(councillor) => some("{councillor.name} {wording.reason(found)}")
      none => none
    }

    (item, title) = (entry.id, entry.item.title)
    if before.checkers[item] is :pinned(_) {
      lost.push(Loss { item, what: :pin, title, why: why else "its checker has been removed" })
    }

    if before.post.sent.has(item) {
      removal = "{before.meeting.councillors[who].name} has been removed"
      lost.push(Loss { item, what: :checker(who), title, why: why else removal })
    }
  }

  lost
}

pub fn Loss.still_stands(self, book: Book) -> Bool {
  match @what {
    :pin => book.checkers.get(@item) is not some(:pinned(_))
    :checker(who) => book.checkers.get(@item)?.who() != who
  }
}

// The number is looked up afresh, since the old one may have passed to another item.
pub fn Loss.notice(self, entries: [Entry]) -> Text {
  item = match entries.first_where(entry => entry.id == @item) {
    some(entry) => "minute {entry.number}"
    none => "“{@title}”"
  }

  match @what {
    :pin => "The pin on {item} has come out, because {@why}."
    :checker(_) => "The checker who was sent {item} no longer has it, because {@why}."
  }
}
