part of sharing

// What "as even as attendance and the pins permit" means for a meeting.

// No other way of giving out the items, among those who may check them and around the same pins,
// has a smaller sum of squares.
pub spec fn is_most_even(meeting: Meeting, checkers: Checkers) -> Bool {
  every other: Checkers {
    if is_permitted(meeting, checkers, other) {
      unevenness(meeting, checkers) <= unevenness(meeting, other)
    }
  }
}

spec fn unevenness(meeting: Meeting, checkers: Checkers) -> Int {
  meeting.councillors.keys().sum(who => square(reading(meeting, checkers, who)))
}

spec fn reading(meeting: Meeting, checkers: Checkers, who: CouncillorId) -> Int {
  meeting.items.keys().sum(id => words_for(meeting, checkers, who, id))
}

spec fn words_for(meeting: Meeting, checkers: Checkers, who: CouncillorId, id: ItemId) -> Int {
  if holder(checkers, id) == who and meeting.items.get(id) is some(item) { item.words } else { 0 }
}

spec fn holder(checkers: Checkers, id: ItemId) -> CouncillorId? { checkers.get(id)?.who() }

spec fn is_permitted(meeting: Meeting, pins: Checkers, checkers: Checkers) -> Bool {
  every id, _ in meeting.items {
    match holder(checkers, id) {
      some(who) => may_take(meeting, pins, who, id)
      none => every who: CouncillorId { not may_check(meeting, who, id) }
    }
  }
}

spec fn may_take(meeting: Meeting, pins: Checkers, who: CouncillorId, id: ItemId) -> Bool {
  may_check(meeting, who, id) and (if is_pinned(meeting, pins, id) { holder(pins, id) == who })
}

spec fn is_pinned(meeting: Meeting, pins: Checkers, id: ItemId) -> Bool {
  pins.get(id) is some(:pinned(who)) and may_check(meeting, who, id)
}

pub spec fn count_choices(meeting: Meeting, pins: Checkers) -> Int {
  meeting.items.keys().count(id => has_choice(meeting, pins, id))
}

spec fn has_choice(meeting: Meeting, pins: Checkers, id: ItemId) -> Bool {
  any one: CouncillorId {
    any other: CouncillorId {
      one != other and may_take(meeting, pins, one, id) and may_take(meeting, pins, other, id)
    }
  }
}
