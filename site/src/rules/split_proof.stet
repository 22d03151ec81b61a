// What a split does to the book. It's a correction like any other, so this follows from the claims
// of `Book.revise`, once it's shown that a split rules nobody out.
import ./book { Book }
import ./eligibility { may_check, was_in_room }
import ./meeting { CouncillorId, ItemId, Meeting, is_split }
import ./post { Stage }
import ./sharing { keeps_pins }

// The result is optional so that a claim can take it as given that the call returns.
fn revised(book: Book, meeting: Meeting) -> Book? {
  var after = copy book
  after.revise(meeting)
  after
}

pub proof fn split_keeps_pins_and_letters(
  book: Book,
  record: Meeting,
  after: Book,
  first: ItemId,
  second: ItemId,
) {
  require is_split(book.meeting, record, first, second) and has_no_stray_interests(book.meeting)
  require revised(book, record) == some(after)
  claim every id, checker in book.checkers {
    if checker is :pinned(_) or book.post.sent.has(id) { after.checkers.get(id) == checker }
  }

  claim every id, _ in book.meeting.items {
    after.post.stage(id)
      == if id == first and book.post.sent.has(id) { Stage.changed } else { book.post.stage(id) }
  }

  claim after.checkers.get(second) is not some(:pinned(_)) and after.post.stage(second) == :not_sent

  prove every id, _ in book.meeting.items {
    every who: CouncillorId {
      if may_check(book.meeting, who, id) { may_check(record, who, id) }
    }
  } by {
    split_rules_nobody_out(book.meeting, record, first, second, who, id)
  }

  keeps_what_is_held(book, record, after)
  prove every id, item in book.meeting.items { record.items[id].reads_like(item) == (id != first) }
  prove not book.checkers.has(second) and not book.post.sent.has(second)
}

// This is so of any correction that rules nobody out.
proof fn keeps_what_is_held(book: Book, record: Meeting, after: Book) {
  require revised(book, record) == some(after)
  require every id, _ in book.meeting.items {
    every who: CouncillorId {
      if may_check(book.meeting, who, id) { may_check(record, who, id) }
    }
  }

  claim every id, checker in book.checkers {
    if checker is :pinned(_) or book.post.sent.has(id) { after.checkers.get(id) == checker }
  }

  claim every id, checker in after.checkers {
    if checker is :pinned(_) { book.checkers.has(id) }
  }

  claim every id, _ in after.post.sent { book.post.sent.has(id) }
  claim every id, was in book.post.sent {
    record.items.get(id) is some(item)
      and after.post.stage(id)
        == if item.reads_like(book.meeting.items[id]) { was.stage } else { Stage.changed }
  }

  prove every id, sending in book.post.sent { may_check(record, sending.to, id) }
  prove keeps_pins(record, book.checkers, after.checkers)
}

// The harm would be for a split to let someone check what they had an interest in, or were out for.
pub proof fn split_lets_no_interest_lapse(
  before: Meeting,
  after: Meeting,
  first: ItemId,
  second: ItemId,
  who: CouncillorId,
) {
  require is_split(before, after, first, second) and before.councillors.has(who)
  claim if before.councillors[who].has_interest_in(first) {
    not may_check(after, who, first) and not may_check(after, who, second)
  }
}

pub proof fn split_moves_nobody_in_or_out(
  before: Meeting,
  after: Meeting,
  first: ItemId,
  second: ItemId,
  who: CouncillorId,
  minute: Int,
) {
  require is_split(before, after, first, second) and has_no_stray_interests(before)
  require before.councillors.has(who)
  claim was_in_room(after, after.councillors[who], minute)
    == was_in_room(before, before.councillors[who], minute)
}

proof fn split_rules_nobody_out(
  before: Meeting,
  after: Meeting,
  first: ItemId,
  second: ItemId,
  who: CouncillorId,
  id: ItemId,
) {
  require is_split(before, after, first, second) and has_no_stray_interests(before)
  claim if may_check(before, who, id) { may_check(after, who, id) }

  if before.councillors.has(who) {
    prove every minute: Int {
      was_in_room(after, after.councillors[who], minute)
        == was_in_room(before, before.councillors[who], minute)
    } by {
      split_moves_nobody_in_or_out(before, after, first, second, who, minute)
    }
  }
}

// Only an edited file could have an interest in no item, and it's refused as it's opened.
spec fn has_no_stray_interests(record: Meeting) -> Bool {
  every _, councillor in record.councillors {
    every id in councillor.withdrew_from { record.items.has(id) }
  }
}
