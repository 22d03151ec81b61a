// An item as it's typed into its form.
import unicode
import ../../rules/clock
import ../../rules/meeting { Item, Words, max_words }
import ../../rules/names { tidy }
import ./problem { Problem }
import ./time_draft { TimeDraft, draft_of_time, read_span }

part item_draft_proof

pub data ItemDraft {
  title: Text = "",
  from: TimeDraft = TimeDraft {},
  to: TimeDraft = TimeDraft {},
  words: Text = "",
  summary: Text = "",
}

pub fn draft_of_item(item: Item) -> ItemDraft {
  ItemDraft {
    title: item.title,
    from: draft_of_time(item.span.from),
    to: draft_of_time(item.span.to),
    words: "{item.words}",
    summary: item.summary,
  }
}

pub fn ItemDraft.to_item(self) -> Item {
  claim if succeeds {
    clock.parse(@from.text) == result.span.from and clock.parse(@to.text) == result.span.to
  }

  title = tidy(@title)
  if title.is_empty() { fail Problem { text: "Give the item a title." } }
  span = read_span(@from, @to, "the item")
  Item { title, span, words: read_words(@words), summary: unicode.trim(@summary) }
}

pub spec fn ItemDraft.has_ambiguous_time(self) -> Bool {
  @from.is_ambiguous() or @to.is_ambiguous()
}

pub fn parse_words(typed: Str) -> Words? { Words.of(try typed.trim().replace(",", "").to_int()) }

fn read_words(typed: Str) -> Words {
  if parse_words(typed) is some(words) { return words }
  fail Problem {
    text: "The word count has to be a whole number from 1 to {max_words.with_commas()}.",
  }
}
