import random
import time
import ./book { Book }
import ./clock { Minute, Span }
import ./meeting { Councillor, CouncillorId, Item, ItemId, Meeting, Words }
import ./sample { sample_meeting }

pub fn minute(typed: Str) -> Minute { clock.parse(typed) else panic("that isn't a time") }

pub fn span(from: Str, to: Str) -> Span { Span { from: minute(from), to: minute(to) } }

pub fn item(title: Str, from: Str, to: Str, words: Words = 100) -> Item {
  Item { title, span: span(from, to), words }
}

// These are the sample's ids.
pub const ashby = CouncillorId(12)
pub const batra = CouncillorId(13)
pub const dunphy = CouncillorId(15)
pub const eze = CouncillorId(16)
pub const garrick = CouncillorId(17)

pub fn numbered(minute_number: Int) -> ItemId { ItemId(minute_number - 100) }

pub const monday = time.Date { year: 2027, month: 1, day: 11 }
pub const tuesday = time.Date { year: 2027, month: 1, day: 12 }

pub fn sent_sample() -> Book {
  var book = Book(sample_meeting())
  book.mark_sent(:covering_note, monday)
  book
}

pub fn correct(edit book: Book, change: fn(edit Meeting)) {
  var meeting = copy book.meeting
  change(edit meeting)
  book.revise(meeting)
}

pub fn correct_item(edit book: Book, id: ItemId, change: fn(edit Item)) {
  var changed = copy book.meeting.items[id]
  change(edit changed)
  correct(edit book, it => it.amend_item(id, changed))
}

pub fn correct_councillor(edit book: Book, who: CouncillorId, change: fn(edit Councillor)) {
  var changed = copy book.meeting.councillors[who]
  change(edit changed)
  correct(edit book, it => it.amend_councillor(who, changed))
}

// Each of these could be split up, or taken for another item, when an interest names it.
const awkward_titles = ["Grants", "Grants", "Roads, paths; verges", "2", `The "Swan"`, "Café"]

// A meeting that runs past midnight, in which some items overlap and some have pauses between them.
pub fn random_meeting(seed: u64, items: Int, councillors: Int, most_words: Words = 900) -> Meeting {
  var generator = random.new(seed), meeting = Meeting()
  var close = minute("23:30")
  for _ in 0..items {
    from = close + [-1, 0, 0, 0, 2][generator.below(5)]
    close = from + 2 + generator.below(9)
    meeting.add_item(Item {
      title: awkward_titles[generator.below(awkward_titles.size)],
      span: Span { from, to: close },
      words: 1 + generator.below(most_words),
      summary: ["", "Noted.\n\n  Then  resolved."][generator.below(2)],
    })
  }

  for number in 1..=councillors {
    meeting.add_councillor(random_councillor(edit generator, "Member {number}", meeting))
  }

  meeting
}

fn random_councillor(edit generator: random.Rng, name: Str, meeting: Meeting) -> Councillor {
  hours = meeting.hours() else span("23:30", "23:40")
  half = hours.minutes() / 2
  var councillor = Councillor { name, is_absent: generator.below(8) == 0 }
  if generator.below(3) == 0 { councillor.arrived = hours.from + generator.below(half) }
  if generator.below(3) == 0 { councillor.left = hours.to - generator.below(half) }
  for _ in 0..generator.below(3) {
    from = hours.from + generator.below(hours.minutes())
    councillor.stepped_out.push(Span { from, to: from + 1 + generator.below(5) })
  }

  for entry in meeting.entries() {
    match generator.below(12) {
      0 => councillor.withdrew_from.push(entry.id)
      1 => councillor.stayed_for.push(entry.id)
      else => {}
    }
  }

  councillor
}
