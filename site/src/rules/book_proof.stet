part of book

// That no book can do the harms that the page is there to prevent.

// This is stated straight from the clerk's record, with none of the helpers that `may_check` is
// written in.
spec fn is_clear(record: Meeting, who: CouncillorId, id: ItemId) -> Bool {
  span = record.items.get(id)?.span else return false
  checker = record.councillors.get(who) else return false
  not checker.is_absent
    and not checker.withdrew_from.has(id)
    and not checker.stayed_for.has(id)
    and (if checker.arrived is some(minute) { minute <= span.from })
    and (if checker.left is some(minute) { minute >= span.to })
    and checker.stepped_out.all(away => away.to <= span.from or away.from >= span.to)
    and every other in checker.withdrew_from {
      if record.items.get(other)?.span is some(away) {
        away.to <= span.from or away.from >= span.to
      }
    }
}

pub proof fn no_checker_missed_anything(book: Book, id: ItemId, who: CouncillorId) {
  require book.checkers.get(id) == :shared(who) or book.checkers.get(id) == :pinned(who)
  claim is_clear(book.meeting, who, id)

  // If they had been out during the item, they'd have missed the first minute of the overlap.
  (span, councillor) = (book.meeting.items[id].span, book.meeting.councillors[who])
  prove every away in councillor.stepped_out { not away.overlaps(span) } by {
    prove if away.overlaps(span) {
      not eligibility.was_in_room(book.meeting, councillor, max(away.from, span.from))
    }
  }

  prove every other in councillor.withdrew_from {
    if book.meeting.items.get(other)?.span is some(away) { not away.overlaps(span) }
  } by {
    prove if book.meeting.items.get(other)?.span is some(away) and away.overlaps(span) {
      not eligibility.was_in_room(book.meeting, councillor, max(away.from, span.from))
    }
  }
}

pub proof fn nothing_stays_out_with_someone_who_missed_it(book: Book, id: ItemId) {
  claim if book.post.sent.get(id) is some(sending) { is_clear(book.meeting, sending.to, id) }

  if book.post.sent.get(id) is some(sending) { no_checker_missed_anything(book, id, sending.to) }
}

pub proof fn nothing_is_agreed_unseen(book: Book, id: ItemId) {
  require book.post.stage(id) == :agreed
  claim book.post.sent.get(id) is some(sent)
    and book.meeting.items.get(id) is some(now)
    and (book.checkers.get(id) == :shared(sent.to) or book.checkers.get(id) == :pinned(sent.to))
    and now.title == sent.item.title
    and now.summary == sent.item.summary
    and now.words == sent.item.words
}

// A rule that barred everyone would satisfy the claims above.
pub proof fn no_item_goes_unchecked_needlessly(book: Book, id: ItemId, who: CouncillorId) {
  claim if is_clear(book.meeting, who, id) {
    book.checkers.get(id) is some(:shared(_) | :pinned(_)) and may_check(book.meeting, who, id)
  }
}
