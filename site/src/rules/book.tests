import ./helpers { correct, item, minute }
import ./meeting { Councillor }

const ada = CouncillorId(1)
const bo = CouncillorId(2)
const budget = ItemId(3)
const grants = ItemId(4)
const rents = ItemId(5)

// Bo misses the start of the budget, so the only even way is 300 to Ada and 200 + 100 to Bo.
fn small_book() -> Book {
  var meeting = Meeting()
  meeting.add_councillor(Councillor { name: "Ada" })
  meeting.add_councillor(Councillor { name: "Bo", arrived: minute("19:05") })
  meeting.add_item(item("Budget", "19:00", "19:10", words: 300))
  meeting.add_item(item("Grants", "19:10", "19:20", words: 200))
  meeting.add_item(item("Rents", "19:20", "19:30", words: 100))
  Book(meeting)
}

test "a pin moves one item, and resharing counts its words" {
  var book = small_book()
  correct(edit book, it => it.amend_councillor(bo, Councillor { name: "Bo" }))
  expect book.checkers.values() == [:shared(ada), :shared(bo), :shared(bo)]
  expect book.pin(grants, ada) is none
  expect book.checkers.values() == [:shared(ada), :pinned(ada), :shared(bo)]
  book.reshare()
  expect book.checkers.values() == [:shared(bo), :pinned(ada), :shared(ada)]
}

test "a pin on someone who missed part of the item is refused" {
  var book = small_book()
  expect book.pin(budget, bo) == :arrived_late(minute("19:05"))
  expect book == small_book()
}

test "a correction takes out a pin that it rules out, and only that one" {
  var book = small_book()
  expect book.pin(grants, ada) is none and book.pin(rents, ada) is none
  correct(edit book, it => it.amend_councillor(ada, Councillor {
    name: "Ada",
    left: minute("19:29"),
  }))

  expect book.checkers.values() == [:shared(ada), :pinned(ada), :shared(bo)]
}

test "correcting a title moves nothing" {
  var book = small_book()
  expect book.pin(grants, ada) is none
  book.unpin(grants)
  correct(edit book, it => it.amend_item(rents, item("Plot rents", "19:20", "19:30")))
  expect book.checkers[grants] == :shared(ada) and book.awaits_sharing
}

test "an item that nobody heard is marked so" {
  var book = small_book()
  correct(edit book, it => it.remove_councillor(ada))
  expect book.checkers.values() == [:nobody, :shared(bo), :shared(bo)]
}

test "a saved book reads back, unless it has been altered to break the rules" {
  saved = json.encode(small_book())
  expect json.try_decode<Book>(saved) == small_book()
  wrong = each(`{"shared":2}`, `{"pinned":2}`, `{"shared":9}`, `"nobody"`)
  expect json.try_decode<Book>(saved.replace(`{"shared":1}`, wrong)) is none
}

test "correcting a word count evens the reading out again" {
  var book = small_book()
  correct(edit book, it => it.amend_item(rents, item("Rents", "19:20", "19:30", words: 500)))
  expect book.checkers.values() == [:shared(ada), :shared(ada), :shared(bo)]
}
