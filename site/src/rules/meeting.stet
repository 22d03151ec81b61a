// What the clerk records: the items, the councillors, and their comings and goings.
import json { Json }
import time
import ./clock { Minute, Span }

pub type ItemId = distinct Int
pub type CouncillorId = distinct Int
pub ItemId is Json
pub CouncillorId is Json

// The balancing squares these, so they need a limit. This one is some two hundred pages.
pub const max_words = 99_999
pub type Words = Int where 1 <= it <= max_words

pub type FirstNumber = Int where 1 <= it <= 99_999, "Give a number from 1 to 99,999."

pub data Heading {
  council: Text = "",
  title: Text = "",
  date: time.Date? = none,
  // Councils number their minutes through the year, so a meeting's first is seldom number 1.
  first_number: FirstNumber = 1,
}

pub data Item { title: Text, span: Span, words: Words, summary: Text = "" }

// Whether a checker would have the same to read in each. The times may differ.
pub fn Item.reads_like(self, other: Item) -> Bool {
  claim result == (self == Item { ..other, span: @span })

  @title == other.title and @summary == other.summary and @words == other.words
}

// Where an item is split. The time, the title and the word count are the second part's.
pub data Cut {
  at: Minute,
  title: Text,
  words: Words,
  first_summary: Text = "",
  second_summary: Text = "",
}

// Whether it leaves each part at least a minute and a word.
pub fn Cut.fits(self, item: Item) -> Bool {
  item.span.from < @at < item.span.to and @words < item.words
}

pub data Councillor {
  name: Text,
  is_absent: Bool = false,
  arrived: Minute? = none,
  left: Minute? = none,
  stepped_out: List<Span> = [],
  // These are both declared interests. They differ in whether the councillor left the room.
  withdrew_from: List<ItemId> = [],
  stayed_for: List<ItemId> = [],
}

pub fn Councillor.has_interest_in(self, item: ItemId) -> Bool {
  @withdrew_from.has(item) or @stayed_for.has(item)
}

pub type Meeting {
  pub heading: Heading = Heading {},
  pub readonly items: Map<ItemId, Item>,
  pub readonly councillors: Map<CouncillorId, Councillor>,
  next_id: Int,
}
  // An id is never used twice, so nothing new inherits an old pin or interest.
  claim every id, _ in @items { Int(id) < @next_id }
  claim every id, _ in @councillors { Int(id) < @next_id }

pub Meeting is Json

pub fn Meeting.new() -> Meeting { Meeting { items: Map(), councillors: Map(), next_id: 1 } }

// An empty meeting of the same council, whose minutes are numbered on from this one's.
pub fn Meeting.following(self) -> Meeting {
  var next = Meeting()
  first_number = FirstNumber.of(@heading.first_number + @items.size) else 1
  next.heading = Heading { ..@heading, date: none, first_number }
  for _, councillor in @councillors { next.add_councillor(Councillor { name: councillor.name }) }
  next
}

pub fn Meeting.add_item(edit self, take item: Item) -> ignorable ItemId {
  claim not (old @items).has(result) and @items.get(result) == old item
  claim every other, kept in old @items { @items.get(other) == kept }
  claim identical(@councillors, old @councillors)

  id = ItemId(@next_id)
  @next_id += 1
  @items[id] = item
  id
}

pub fn Meeting.add_councillor(edit self, take councillor: Councillor) -> ignorable CouncillorId {
  claim not (old @councillors).has(result) and @councillors.get(result) == old councillor
  claim every other, kept in old @councillors { @councillors.get(other) == kept }
  claim identical(@items, old @items)

  id = CouncillorId(@next_id)
  @next_id += 1
  @councillors[id] = councillor
  id
}

pub fn Meeting.amend_item(edit self, id: ItemId, take item: Item) {
  proved require @items.has(id)

  @items[id] = item
}

// Returns the second part's id. The first keeps the old one, and so any pin, letter or comment.
pub fn Meeting.split_item(edit self, id: ItemId, cut: Cut) -> ignorable ItemId {
  proved require @items.has(id) and cut.fits(@items[id])
  claim is_split(old self, self, id, result)
  claim @items[result] == Item {
    title: cut.title,
    span: @items[result].span,
    words: cut.words,
    summary: cut.second_summary,
  }

  claim @items[result].span.from == cut.at and @items[id].summary == cut.first_summary

  whole = copy @items[id]
  @items[id] = Item {
    title: whole.title,
    span: Span { from: whole.span.from, to: cut.at },
    words: whole.words - cut.words,
    summary: cut.first_summary,
  }

  second = ItemId(@next_id)
  @next_id += 1
  @items[second] = Item {
    title: cut.title,
    span: Span { from: cut.at, to: whole.span.to },
    words: cut.words,
    summary: cut.second_summary,
  }

  // Nothing says which part an interest was about, so it bars both.
  for _, edit councillor in @councillors {
    councillor.withdrew_from = with_both_parts(councillor.withdrew_from, id, second)
    councillor.stayed_for = with_both_parts(councillor.stayed_for, id, second)
  }

  second
}

fn with_both_parts(interests: [ItemId], first: ItemId, second: ItemId) -> List<ItemId> {
  claim has_both_parts(interests, result, first, second)

  at = interests.find(first) else return interests
  interests[..at + 1] + [second] + interests[at + 1..]
}

// The item `first` is now two, which share its time, its words and its interests. Nothing else
// differs.
pub spec fn is_split(before: Meeting, after: Meeting, first: ItemId, second: ItemId) -> Bool {
  whole = before.items.get(first) else return false
  one = after.items.get(first) else return false
  two = after.items.get(second) else return false
  not before.items.has(second)
    and one.title == whole.title
    and one.span.from == whole.span.from
    and one.span.to == two.span.from
    and two.span.to == whole.span.to
    and one.words + two.words == whole.words
    and after.heading == before.heading
    and (every other: ItemId {
      other == first or other == second or after.items.get(other) == before.items.get(other)
    })
    and (every who, _ in after.councillors { before.councillors.has(who) })
    and every who, was in before.councillors {
      after.councillors.get(who) is some(now)
        and now
          == Councillor { ..was, withdrew_from: now.withdrew_from, stayed_for: now.stayed_for }
        and has_both_parts(was.withdrew_from, now.withdrew_from, first, second)
        and has_both_parts(was.stayed_for, now.stayed_for, first, second)
    }
}

spec fn has_both_parts(before: [ItemId], after: [ItemId], first: ItemId, second: ItemId) -> Bool {
  every id: ItemId {
    after.has(id) == (before.has(id) or (id == second and before.has(first)))
  }
}

pub fn Meeting.amend_councillor(edit self, id: CouncillorId, take councillor: Councillor) {
  proved require @councillors.has(id)

  @councillors[id] = councillor
}

pub fn Meeting.remove_item(edit self, id: ItemId) {
  claim every _, councillor in @councillors { not councillor.has_interest_in(id) }

  @items.retain((other, _) => other != id)
  for _, edit councillor in @councillors {
    councillor.withdrew_from.retain(other => other != id)
    councillor.stayed_for.retain(other => other != id)
  }
}

pub fn Meeting.remove_councillor(edit self, id: CouncillorId) {
  @councillors.retain((other, _) => other != id)
}

// Every interest is in an item, and there are ids to spare. Only an edited file could lack either.
pub fn Meeting.has_sound_ids(self) -> Bool {
  interests = @councillors.values().flat_map(it => it.withdrew_from + it.stayed_for)
  interests.all(id => @items.has(id)) and @next_id < Int.max_value() / 2
}

// From the start of the first item to the end of the last.
pub fn Meeting.hours(self) -> Span? {
  from = try @items.map((_, item) => item.span.from).min()
  to = try @items.map((_, item) => item.span.to).max()
  Span { from, to }
}

pub fn Meeting.is_in_the_evening(self) -> Bool {
  claim result == (@items.size > 0 and every _, item in @items { item.span.from >= 17 * 60 })

  @hours() is some(span) and span.from >= clock.at(17, 0)
}

// An item as it stands in the minute book.
pub data Entry { key id: ItemId, number: Int, item: Item }

// The items in the order that they were taken, with their minute numbers.
pub fn Meeting.entries(self) -> List<Entry> {
  claim are_distinct(result)
  claim every id, _ in @items { result.any(entry => entry.id == id) }
  claim every at, entry in result {
    @items.get(entry.id) == entry.item and entry.number == @heading.first_number + at
  }

  claim every at in 1..result.size { result[at - 1].item.span.from <= result[at].item.span.from }

  in_order = @items.keys().sorted_by(id => (@items[id].span.from, @items[id].span.to))
  List.filled_by(in_order.size, at => {
    Entry { id: in_order[at], number: @heading.first_number + at, item: @items[in_order[at]] }
  })
}

pub fn Meeting.numbers(self) -> Map<ItemId, Int> {
  claim every entry in @entries() { result.get(entry.id) == entry.number }

  Map.of(@entries(), entry => (entry.id, entry.number))
}

pub spec fn are_distinct(entries: [Entry]) -> Bool {
  every later in 0..entries.size {
    every earlier in 0..later {
      entries[earlier].id != entries[later].id and entries[earlier].number != entries[later].number
    }
  }
}

// A councillor as they stand in the register. `place` counts from 0.
pub data Seat { key id: CouncillorId, place: Int, councillor: Councillor }

pub fn Meeting.seats(self) -> List<Seat> {
  ids = @councillors.keys()
  List.filled_by(ids.size, place => Seat {
    id: ids[place],
    place,
    councillor: @councillors[ids[place]],
  })
}
