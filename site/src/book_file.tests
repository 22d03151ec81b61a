import ./rules/helpers { correct, eze, numbered, random_meeting, sent_sample, tuesday }
import ./rules/meeting { CouncillorId, ItemId }
import ./rules/progress { progress_of }
import ./rules/sample { sample_meeting }

type Few = Int where 0 <= it <= 9

test "a book that the page saved opens just as it was" (
  seed: u64,
  items: Few,
  councillors: Few,
  pins: List<(Few, Few)>,
  is_reshared: Bool,
) {
  var saved = Book(random_meeting(seed, items, councillors, most_words: 5))
  for (item, councillor) in pins {
    _ = saved.pin(ItemId(item), CouncillorId(items + councillor))
  }

  if is_reshared { saved.reshare() }
  expect open(json.encode(saved)) == Opened { book: saved, was_uneven: false }
}

test "so does one that's too large to share exactly, though another search might better it" {
  set_time_limit(120s)
  saved = Book(random_meeting(u64(each(0..10)), 30, 16))
  expect open(json.encode(saved)) == Opened { book: saved, was_uneven: false }
}

// It has an agreement, a query, and an item that has left its checker.
fn answered_sample() -> Book {
  var answered = sent_sample()
  answered.record_reply(numbered(101), :agreed)
  answered.record_reply(numbered(110), :queried("Too much."))
  _ = answered.pin(numbered(104), eze)
  answered
}

test "a file is refused if it has an agreement to other wording, or from someone else" {
  text = json.encode(answered_sample())
  (from, to) = each(("Cllr Batra had", "Nobody had"), (`"to":15`, `"to":12`))
  (head, some(tail)) = text.cut_text(from) else panic("the file doesn't have that")
  expect open(text) is not none and open("{head}{to}{tail}") is none
}

test "no misspelt field is passed over" {
  text = json.encode(each(Book(sample_meeting()), answered_sample()))
  expect open(text) is not none
  for at in 0..text.size {
    if text.bytes[at..].starts_with(`":`) { expect open("{text[..at]}x{text[at..]}") is none }
  }
}

test "a damaged file is refused, or opens as a book that can be saved and opened again" (
  at: u16,
  byte: u8,
) {
  var damaged = json.encode(Book(random_meeting(1, 4, 3))).into_bytes()
  damaged[at % damaged.size] = byte
  if open(damaged.utf8_lossy()) is some(opened) {
    expect open(json.encode(opened.book)) == Opened { ..opened, was_uneven: false }
  }
}

test "a file with damaged replies is refused, or has letters and can be sent and corrected" (
  at: u16,
  byte: u8,
) {
  var damaged = json.encode(answered_sample()).into_bytes()
  start = damaged.find_bytes(`"post"`) else panic("the file has no post")
  damaged[start + at % (damaged.size - start)] = byte
  var opened = open(damaged.utf8_lossy())?.book else return
  _ = progress_of(opened)
  opened.mark_sent(:covering_note, tuesday)
  correct(edit opened, it => it.remove_councillor(eze))
  expect open(json.encode(opened))?.book == opened
}
