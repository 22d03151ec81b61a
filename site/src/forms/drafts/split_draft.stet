// A split as it's typed into its form.
import unicode
import ../../rules/clock { show }
import ../../rules/meeting { Cut, Item, Words }
import ../../rules/names { tidy }
import ./item_draft { parse_words }
import ./problem { Problem }
import ./time_draft { TimeDraft, read_time }

// The time, the title and the word count are the second part's.
pub data SplitDraft {
  at: TimeDraft = TimeDraft {},
  title: Text = "",
  words: Text = "",
  first_summary: Text = "",
  second_summary: Text = "",
}

pub fn SplitDraft.to_cut(self, whole: Item) -> Cut {
  claim succeeds == @is_sound_for(whole)
  claim if succeeds {
    clock.parse(@at.text) == result.at
      and parse_words(@words) == result.words
      and result.fits(whole)
  }

  if why_too_short(whole) is some(text) { fail Problem { text } }
  (from, at, to) = (whole.span.from, read_time(@at, "the second part began"), whole.span.to)
  if at <= from or at >= to {
    fail Problem { text: "The second part has to begin after {show(from)} and before {show(to)}." }
  }

  words = read_part_of(whole.words, @words)
  title = tidy(@title)
  if title.is_empty() { fail Problem { text: "Give the second part a title." } }
  (first_summary, second_summary) = (unicode.trim(@first_summary), unicode.trim(@second_summary))
  Cut { at, title, words, first_summary, second_summary }
}

pub spec fn SplitDraft.is_sound_for(self, whole: Item) -> Bool {
  clock.parse(@at.text) is some(at)
    and whole.span.from < at < whole.span.to
    and parse_words(@words) is some(words)
    and 0 < words < whole.words
    and not tidy(@title).is_empty()
}

fn read_part_of(all: Words, typed: Str) -> Words {
  if parse_words(typed) is some(words) and words < all { return words }
  most = (all - 1).with_commas()
  fail Problem { text: "Each part needs at least one word. Give a whole number from 1 to {most}." }
}

// Why an item can't be split, whatever is typed.
pub fn why_too_short(item: Item) -> Text? {
  if item.span.minutes() == 1 {
    return "This item lasts only a minute, so it can’t be split."
  }

  if item.words == 1 { return "This item has only one word, so it can’t be split." }
  none
}
