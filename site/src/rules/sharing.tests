// Evenness, from a meeting with its attendance, its pins and what has gone out. The model here
// shares no code with the rules, and searches in another way: it puts the items in piles, and then
// finds each pile a reader.
import json
import random
import ../book_file
import ./book { Book }
import ./clock { Span }
import ./helpers { monday, random_meeting }
import ./meeting { Councillor, Item, Words, max_words }
import ./wording

// One or more items, and the councillors who could check all of them.
data Pile { words: Int, readers: List<CouncillorId> }

fn heard(record: Meeting, councillor: Councillor, id: ItemId) -> Bool {
  span = record.items[id].span
  times_out = councillor.stepped_out + councillor.withdrew_from.map(it => record.items[it].span)
  not councillor.is_absent
    and not councillor.stayed_for.has(id)
    and (councillor.arrived else span.from) <= span.from
    and (councillor.left else span.to) >= span.to
    and times_out.all(away => away.to <= span.from or away.from >= span.to)
}

// A pile for each item that someone could check, longest first.
fn single_piles(book: Book) -> List<Pile> {
  record = book.meeting
  piles = record.items.map((id, item) => Pile {
    words: item.words,
    readers: record.councillors.keys().filter(who => match book.checkers[id] {
      :pinned(pinned) => who == pinned
      :shared(told) if book.post.sent.has(id) => who == told
      else => heard(record, record.councillors[who], id)
    }),
  })

  piles.filter(pile => pile.readers.size > 0).sorted_by(pile => -pile.words)
}

fn each_has_a_reader(piles: [Pile]) -> Bool {
  var held = Map<CouncillorId, Int>()
  for at in 0..piles.size {
    var asked = List<CouncillorId>()
    if not find_reader(piles, at, edit held, edit asked) { return false }
  }

  true
}

// Someone who holds a pile can take this one if theirs can be passed on.
fn find_reader(
  piles: [Pile],
  at: Int,
  edit held: Map<CouncillorId, Int>,
  edit asked: List<CouncillorId>,
) -> Bool {
  for who in piles[at].readers {
    if asked.has(who) { continue }
    asked.push(who)
    if held.get(who) is some(other) and not find_reader(piles, other, edit held, edit asked) {
      continue
    }

    held[who] = at
    return true
  }

  false
}

// No way of adding `rest` to the piles has a smaller sum of squares than this. It's the larger of
// two that may be out of reach: giving each item its own pile, and cutting them up to level the
// piles.
fn at_best(piles: [Pile], rest: [Pile], reader_count: Int) -> Int {
  var levelled = 0, sharers = reader_count
  var words = piles.sum(it => it.words) + rest.sum(it => it.words)
  for tall in reverse piles.map(it => it.words).sorted() {
    if tall * sharers <= words { break }
    (levelled, words, sharers) = (levelled + tall * tall, words - tall, sharers - 1)
  }

  apart = piles.sum(it => it.words * it.words) + rest.sum(it => it.words * it.words)
  max(apart, levelled + words * words / max(1, sharers))
}

// Whether any way of adding `rest` to the piles has a sum of squares below `limit`.
fn can_beat(limit: Int, edit piles: List<Pile>, rest: [Pile], reader_count: Int) -> Bool {
  if piles.size > reader_count or at_best(piles, rest, reader_count) >= limit { return false }
  if not each_has_a_reader(piles) { return false }
  next = rest.first() else return true
  piles.push(next)
  if can_beat(limit, edit piles, rest[1..], reader_count) { return true }
  _ = piles.pop()
  for at in reverse 0..piles.size {
    pile = copy piles[at]
    readers = pile.readers.filter(who => next.readers.has(who))
    piles[at] = Pile { words: pile.words + next.words, readers }
    if can_beat(limit, edit piles, rest[1..], reader_count) { return true }
    piles[at] = pile
  }

  false
}

fn expect_most_even(book: Book) {
  expect book.is_shared_exactly() and book.is_settled()
  expect not can_be_bettered(book)
}

fn can_be_bettered(book: Book) -> Bool {
  everyone = book.meeting.councillors.keys()
  found = everyone.sum(who => {
    held = book.checkers.keys().filter(id => book.checkers[id].who() == who)
    held.sum(id => book.meeting.items[id].words).pow(2)
  })

  items = single_piles(book)
  reader_count = everyone.count(who => items.any(it => it.readers.has(who)))
  var piles = List<Pile>()

  // The model has to match it, or one that found nothing would pass.
  expect can_beat(found + 1, edit piles, items, reader_count)
  piles.clear()
  can_beat(found, edit piles, items, reader_count)
}

// Pins items at random until just this many have a choice of checker, or fewer had to begin with.
fn pin_down_to(edit book: Book, with_a_choice: Int, seed: u64) {
  var generator = random.new(seed)
  (ids, everyone) = (book.meeting.items.keys(), book.meeting.councillors.keys())
  loop {
    count = single_piles(book).count(it => it.readers.size > 1)
    expect book.is_shared_exactly() == (count <= 14)
    if count <= with_a_choice { return }
    _ = book.pin(ids[generator.below(ids.size)], everyone[generator.below(everyone.size)])
  }
}

fn meeting_with_14_choices(councillors: Int, most_words: Words) -> Meeting {
  for seed in 0..5_000 {
    record = random_meeting(u64(100 * councillors + seed), 18, councillors, most_words: most_words)
    choices =
      record.items.count((id, _) => record.councillors.count((_, it) => heard(record, it, id)) > 1)
    if choices >= 14 { return record }
  }

  panic("no seed gave such a meeting")
}

test "with 14 items that have a choice, and others pinned, no sharing is more even" {
  set_time_limit(120s)
  councillors = each(2, 3, 4, 5, 6, 8, 11, 14, 17, 40, 70)
  most_words = each(5, 900, max_words)
  var book = Book(meeting_with_14_choices(councillors, most_words))
  pin_down_to(edit book, 14, u64(most_words))
  expect single_piles(book).count(it => it.readers.size > 1) == 14
  book.reshare()
  expect_most_even(book)
}

test "once sending leaves few enough to try every way, the book knows whether one is more even" {
  set_time_limit(120s)

  // This stands for a search that missed the best: every item is with the first who heard it.
  record = random_meeting(u64(each(1, 2, 3)), 24, 6)
  var missed = Book(record).checkers
  for id, edit checker in missed {
    if eligible(record, id).first() is some(who) { checker = :shared(who) }
  }

  var book = json.decode<Book>(
    `{"meeting":` + json.encode(record) + `,"checkers":` + json.encode(missed) + "}"
  )
  expect book.is_settled() and not book.is_shared_exactly()
  var was_ever_uneven = false
  for who in record.councillors.keys() {
    book.mark_sent(:letter(who), monday)
    expect book.checkers == missed
    expect book.could_be_evener == (book.is_shared_exactly() and can_be_bettered(book))
    expect book_file.open(json.encode(book))?.book == book
    if not book.is_shared_exactly() {
      expect wording.verdict(book).starts_with("This is the most even sharing found")
      expect wording.verdict(book).contains("what has gone out") == (book.post.sent.size > 0)
    } else if book.could_be_evener {
      was_ever_uneven = true
      expect wording.verdict(book) == "What hasn’t gone out could be shared more evenly."
      var reshared = copy book
      reshared.reshare()
      expect_most_even(reshared)
    }
  }

  expect was_ever_uneven
  expect_most_even(book)
}

type Few = Int where 1 <= it <= 9

type Step =
  | pin
  | unpin
  | reshare
  | recount
  | retime
  | drop_item
  | retitle
  | absent
  | join
  | resign
  | send

fn take_step(edit book: Book, step: Step, pick: u16) {
  var record = copy book.meeting
  (ids, everyone) = (record.items.keys(), record.councillors.keys())
  if ids.is_empty() or everyone.is_empty() { return }
  (id, who) = (ids[pick % ids.size], everyone[pick / ids.size % everyone.size])
  (item, councillor) = (copy record.items[id], copy record.councillors[who])
  match step {
    :pin => _ = book.pin(id, who)
    :unpin => book.unpin(id)
    :reshare => book.reshare()
    :send => book.mark_sent(:letter(who), monday)
    :recount => record.amend_item(id, Item { ..item, words: 1 + Int(pick) % 900 })
    :retime => record.amend_item(id, Item {
      ..item,
      span: Span { ..item.span, to: item.span.from + 1 + Int(pick) % 20 },
    })
    :drop_item => record.remove_item(id)
    :retitle => record.amend_item(id, Item { ..item, title: "{pick}" })
    :absent =>
      record.amend_councillor(who, Councillor { ..councillor, is_absent: not councillor.is_absent })
    :join => _ = record.add_councillor(councillor)
    :resign => record.remove_councillor(who)
  }

  if record != book.meeting { book.revise(record) }
}

test "after any pins, sending and corrections, a book is as even as can be, or awaits sharing" (
  seed: u64,
  items: Few,
  councillors: Few,
  steps: List<(Step, u16)>,
) {
  var book = Book(random_meeting(seed, items, councillors))
  expect_most_even(book)
  for (step, pick) in steps {
    before = copy book
    take_step(edit book, step, pick)
    if step is :retitle | :send { expect book.checkers == before.checkers }
    if step == :reshare or not book.awaits_sharing { expect_most_even(book) }
    if book.awaits_sharing {
      expect before.awaits_sharing or step == :pin or step == :unpin
    }
  }
}
