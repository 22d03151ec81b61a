part of sharing

// What "as even as attendance and the held items permit" means for a meeting.

// No other way of giving out the items, among those who may check them and around the same held
// items, has a smaller sum of squares.
pub spec fn is_most_even(meeting: Meeting, held: Held, checkers: Checkers) -> Bool {
  every other: Checkers {
    if is_permitted(meeting, held, other) {
      unevenness(meeting, checkers) <= unevenness(meeting, other)
    }
  }
}

spec fn unevenness(meeting: Meeting, checkers: Checkers) -> Int {
  meeting.councillors.keys().sum(who => square(reading(meeting, checkers, who)))
}

spec fn reading(meeting: Meeting, checkers: Checkers, who: CouncillorId) -> Int {
  meeting.items.keys().sum(id => words_for(meeting, checkers, who, id))
}

spec fn words_for(meeting: Meeting, checkers: Checkers, who: CouncillorId, id: ItemId) -> Int {
  if holder(checkers, id) == who and meeting.items.get(id) is some(item) { item.words } else { 0 }
}

spec fn holder(checkers: Checkers, id: ItemId) -> CouncillorId? { checkers.get(id)?.who() }

spec fn is_permitted(meeting: Meeting, held: Held, checkers: Checkers) -> Bool {
  every id, _ in meeting.items {
    match holder(checkers, id) {
      some(who) => may_take(meeting, held, who, id)
      none => every who: CouncillorId { not may_check(meeting, who, id) }
    }
  }
}

spec fn may_take(meeting: Meeting, held: Held, who: CouncillorId, id: ItemId) -> Bool {
  may_check(meeting, who, id) and (if is_held(meeting, held, id) { holder(held, id) == who })
}

spec fn is_held(meeting: Meeting, held: Held, id: ItemId) -> Bool {
  holder(held, id) is some(who) and may_check(meeting, who, id)
}

pub spec fn count_choices(meeting: Meeting, held: Held) -> Int {
  meeting.items.keys().count(id => has_choice(meeting, held, id))
}

spec fn has_choice(meeting: Meeting, held: Held, id: ItemId) -> Bool {
  any one: CouncillorId {
    any other: CouncillorId {
      one != other and may_take(meeting, held, one, id) and may_take(meeting, held, other, id)
    }
  }
}
