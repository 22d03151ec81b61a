// What's typed into the forms, and how it's read into the record.
import unicode
import ../rules/clock { Minute, Span, show }
import ../rules/meeting { Item, Words, max_words }

pub data Problem { text: Text }

pub data ItemDraft {
  title: Text = "",
  from: Text = "",
  to: Text = "",
  words: Text = "",
  summary: Text = "",
}

pub fn draft_of_item(item: Item) -> ItemDraft {
  ItemDraft {
    title: item.title,
    from: show(item.span.from),
    to: show(item.span.to),
    words: "{item.words}",
    summary: item.summary,
  }
}

pub fn ItemDraft.to_item(self) -> Item {
  title = tidy(@title)
  if title.is_empty() { fail Problem { text: "Give the item a title." } }
  span = read_span(@from, @to, "the item")
  Item { title, span, words: read_words(@words), summary: unicode.trim(@summary) }
}

// Takes out the spaces at the ends, and any doubled ones.
pub fn tidy(typed: Str) -> Text { unicode.trim(typed).words().list().join(" ") }

fn read_words(typed: Str) -> Words {
  if typed.trim().replace(",", "").to_int() is some(count) and Words.of(count) is some(words) {
    return words
  }

  fail Problem {
    text: "The word count has to be a whole number from 1 to {max_words.with_commas()}.",
  }
}

fn read_span(typed_from: Str, typed_to: Str, what: Str) -> Span {
  (from, to) = (read_time(typed_from, "{what} began"), read_time(typed_to, "{what} ended"))
  if from >= to {
    fail Problem { text: "The end of {what} has to be at least a minute after its start." }
  }

  Span { from, to }
}

fn read_time(typed: Str, when: Str) -> Minute {
  clock.parse(typed) else fail Problem { text: "Give the time {when}, such as 19:30 or 7.30pm." }
}
