import ./rules/helpers { random_meeting }
import ./rules/meeting { CouncillorId, ItemId }
import ./rules/sample { sample_meeting }

type Few = Int where 0 <= it <= 9

test "a book that the page saved opens just as it was" (
  seed: u64,
  items: Few,
  councillors: Few,
  pins: List<(Few, Few)>,
  is_reshared: Bool,
) {
  var saved = Book(random_meeting(seed, items, councillors, most_words: 5))
  for (item, councillor) in pins {
    _ = saved.pin(ItemId(item), CouncillorId(items + councillor))
  }

  if is_reshared { saved.reshare() }
  expect open(json.encode(saved)) == Opened { book: saved, was_uneven: false }
}

test "so does one that's too large to share exactly, though another search might better it" {
  set_time_limit(120s)
  saved = Book(random_meeting(u64(each(0..10)), 30, 16))
  expect open(json.encode(saved)) == Opened { book: saved, was_uneven: false }
}

test "no misspelt field is passed over" {
  text = json.encode(Book(sample_meeting()))
  expect open(text) is not none
  for at in 0..text.size {
    if text.bytes[at..].starts_with(`":`) { expect open("{text[..at]}x{text[at..]}") is none }
  }
}

test "a damaged file is refused, or opens as a book that can be saved and opened again" (
  at: u16,
  byte: u8,
) {
  var damaged = json.encode(Book(random_meeting(1, 4, 3))).into_bytes()
  damaged[at % damaged.size] = byte
  if open(damaged.utf8_lossy()) is some(opened) {
    expect open(json.encode(opened.book)) == Opened { ..opened, was_uneven: false }
  }
}
