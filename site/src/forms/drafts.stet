// What's typed into the forms, and how it's read into the record.
import text_search
import unicode
import ../rules/clock { Minute, Span, show }
import ../rules/meeting { Councillor, Cut, Entry, Item, ItemId, Words, max_words }

part read_back

pub data Problem { text: Text }

// A field for a time. It has its own note of what it opened with, since a time out can change rows.
pub data TimeDraft { text: Text = "", shown: Minute? = none }

pub fn draft_of_time(shown: Minute?) -> TimeDraft {
  TimeDraft { text: shown.map(minute => show(minute)) else "", shown }
}

// Whether it's newly typed, and one such as 10:15, which could be meant for either half of the day.
pub fn TimeDraft.is_ambiguous(self) -> Bool {
  minute = clock.parse(@text) else return false
  minute != @shown
    and clock.at(10, 0) <= minute <= clock.at(12, 59)
    and @text.trim() == show(minute)
}

pub fn check_for_the_evening(times: [TimeDraft]) {
  claim succeeds == not times.any(it => it.is_ambiguous())

  doubted = times.first_where(it => it.is_ambiguous()) else return
  minute = clock.parse(doubted.text) else panic("an ambiguous time can be read")
  night = show(minute + 12 * 60)
  day = "{show(minute)}{if minute < clock.at(12, 0) { "am" } else { "pm" }}"
  fail Problem {
    text: "This is an evening meeting. Type {night} for the night, or {day} for the day.",
  }
}

pub data ItemDraft {
  title: Text = "",
  from: TimeDraft = TimeDraft {},
  to: TimeDraft = TimeDraft {},
  words: Text = "",
  summary: Text = "",
}

pub fn draft_of_item(item: Item) -> ItemDraft {
  ItemDraft {
    title: item.title,
    from: draft_of_time(item.span.from),
    to: draft_of_time(item.span.to),
    words: "{item.words}",
    summary: item.summary,
  }
}

pub fn ItemDraft.to_item(self) -> Item {
  claim if succeeds {
    clock.parse(@from.text) == result.span.from and clock.parse(@to.text) == result.span.to
  }

  title = tidy(@title)
  if title.is_empty() { fail Problem { text: "Give the item a title." } }
  span = read_span(@from, @to, "the item")
  Item { title, span, words: read_words(@words), summary: unicode.trim(@summary) }
}

pub spec fn ItemDraft.has_ambiguous_time(self) -> Bool {
  @from.is_ambiguous() or @to.is_ambiguous()
}

// Takes out the spaces at the ends, and any doubled ones.
pub fn tidy(typed: Str) -> Text { unicode.trim(typed).words().list().join(" ") }

fn parse_words(typed: Str) -> Words? { Words.of(try typed.trim().replace(",", "").to_int()) }

fn read_words(typed: Str) -> Words {
  if parse_words(typed) is some(words) { return words }
  fail Problem {
    text: "The word count has to be a whole number from 1 to {max_words.with_commas()}.",
  }
}

fn read_span(typed_from: TimeDraft, typed_to: TimeDraft, what: Str) -> Span {
  (from, to) = (read_time(typed_from, "{what} began"), read_time(typed_to, "{what} ended"))
  if from >= to {
    fail Problem { text: "The end of {what} has to be at least a minute after its start." }
  }

  Span { from, to }
}

fn read_time(typed: TimeDraft, when: Str) -> Minute {
  clock.parse(typed.text)
    else fail Problem { text: "Give the time {when}, such as 19:30 or 7.30pm." }
}

// The time, the title and the word count are the second part's.
pub data SplitDraft {
  at: TimeDraft = TimeDraft {},
  title: Text = "",
  words: Text = "",
  first_summary: Text = "",
  second_summary: Text = "",
}

pub fn SplitDraft.to_cut(self, whole: Item) -> Cut {
  claim succeeds == @is_sound_for(whole)
  claim if succeeds {
    clock.parse(@at.text) == result.at
      and parse_words(@words) == result.words
      and result.fits(whole)
  }

  if why_too_short(whole) is some(text) { fail Problem { text } }
  (from, at, to) = (whole.span.from, read_time(@at, "the second part began"), whole.span.to)
  if at <= from or at >= to {
    fail Problem { text: "The second part has to begin after {show(from)} and before {show(to)}." }
  }

  words = read_part_of(whole.words, @words)
  title = tidy(@title)
  if title.is_empty() { fail Problem { text: "Give the second part a title." } }
  (first_summary, second_summary) = (unicode.trim(@first_summary), unicode.trim(@second_summary))
  Cut { at, title, words, first_summary, second_summary }
}

pub spec fn SplitDraft.is_sound_for(self, whole: Item) -> Bool {
  clock.parse(@at.text) is some(at)
    and whole.span.from < at < whole.span.to
    and parse_words(@words) is some(words)
    and 0 < words < whole.words
    and not tidy(@title).is_empty()
}

fn read_part_of(all: Words, typed: Str) -> Words {
  if parse_words(typed) is some(words) and words < all { return words }
  most = (all - 1).with_commas()
  fail Problem { text: "Each part needs at least one word. Give a whole number from 1 to {most}." }
}

// Why an item can't be split, whatever is typed.
pub fn why_too_short(item: Item) -> Text? {
  if item.span.minutes() == 1 {
    return "This item lasts only a minute, so it can’t be split."
  }

  if item.words == 1 { return "This item has only one word, so it can’t be split." }
  none
}

pub data SpanDraft { from: TimeDraft = TimeDraft {}, to: TimeDraft = TimeDraft {} }

fn SpanDraft.is_blank(self) -> Bool { @from.text.is_blank() and @to.text.is_blank() }

pub data CouncillorDraft {
  name: Text,
  is_absent: Bool,
  arrived: TimeDraft,
  left: TimeDraft,
  stepped_out: List<SpanDraft>,
  withdrew_from: List<Text>,
  stayed_for: List<Text>,
}

pub fn draft_of_councillor(councillor: Councillor, entries: [Entry]) -> CouncillorDraft {
  CouncillorDraft {
    name: councillor.name,
    is_absent: councillor.is_absent,
    arrived: draft_of_time(councillor.arrived),
    left: draft_of_time(councillor.left),
    stepped_out: councillor.stepped_out.map(it => SpanDraft {
      from: draft_of_time(it.from),
      to: draft_of_time(it.to),
    }),
    withdrew_from: labels_of(councillor.withdrew_from, entries),
    stayed_for: labels_of(councillor.stayed_for, entries),
  }
}

pub fn CouncillorDraft.times(self) -> List<TimeDraft> {
  [@arrived, @left] + @stepped_out.flat_map(it => [it.from, it.to])
}

pub fn CouncillorDraft.to_councillor(self, other_names: [Text], entries: [Entry]) -> Councillor {
  // Whatever is typed is either recorded or refused.
  claim if succeeds { @says(result, entries) }

  name = read_name(@name, other_names)
  withdrew_from = @withdrew_from.map(typed => read_item(typed, entries))
  stayed_for = @stayed_for.map(typed => read_item(typed, entries))
  if stayed_for.any(id => withdrew_from.has(id)) {
    fail Problem { text: "They can’t have both withdrawn from an item and stayed for it." }
  }

  (arrived, left) =
    (read_time_if_given(@arrived, "they arrived"), read_time_if_given(@left, "they left"))
  if arrived is some(from) and left is some(to) and from >= to {
    fail Problem {
      text: "They have to leave after they arrive. If they came back, add a time out of the room.",
    }
  }

  filled_in = @stepped_out.filter(it => not it.is_blank())
  stepped_out = filled_in.map(it => read_span(it.from, it.to, "the absence"))

  // An absentee's times and interests are kept, in case the absence turns out to be the mistake.
  Councillor { name, is_absent: @is_absent, arrived, left, stepped_out, withdrew_from, stayed_for }
}

pub spec fn CouncillorDraft.says(self, saved: Councillor, entries: [Entry]) -> Bool {
  saved.is_absent == @is_absent
    and says_time(@arrived, saved.arrived)
    and says_time(@left, saved.left)
    and says_items(@withdrew_from, entries, saved.withdrew_from)
    and says_items(@stayed_for, entries, saved.stayed_for)
    and saved.stepped_out.all(it => @stepped_out.any(typed => says_span(typed, it)))
    and every typed in @stepped_out {
      typed.is_blank() or saved.stepped_out.any(it => says_span(typed, it))
    }
}

pub spec fn CouncillorDraft.has_ambiguous_time(self) -> Bool {
  @arrived.is_ambiguous()
    or @left.is_ambiguous()
    or @stepped_out.any(it => it.from.is_ambiguous() or it.to.is_ambiguous())
}

spec fn says_time(typed: TimeDraft, minute: Minute?) -> Bool {
  if typed.text.is_blank() {
    minute is none
  } else {
    minute is not none and clock.parse(typed.text) == minute
  }
}

spec fn says_span(typed: SpanDraft, span: Span) -> Bool {
  clock.parse(typed.from.text) == span.from and clock.parse(typed.to.text) == span.to
}

spec fn says_items(typed: [Text], entries: [Entry], ids: [ItemId]) -> Bool {
  ids.size == typed.size and every at in 0..ids.size { says_item(typed[at], entries, ids[at]) }
}

// It's one of the entries. A label means the entry that has it, and otherwise so does a number.
spec fn says_item(typed: Str, entries: [Entry], id: ItemId) -> Bool {
  if entries.any(it => label(it) == typed.bytes) {
    entries.any(it => it.id == id and label(it) == typed.bytes)
  } else {
    number = typed.trim().to_int()
    entries.any(it => it.id == id and (number is none or number == it.number))
  }
}

spec fn label(entry: Entry) -> [u8] {
  signed_decimal(entry.number) + [' '] + entry.item.title.bytes
}

pub fn label_of(entry: Entry) -> Text { "{entry.number} {entry.item.title}" }

fn labels_of(ids: [ItemId], entries: [Entry]) -> List<Text> {
  entries.filter(it => ids.has(it.id)).map(label_of)
}

// An item is named by its label or its number, or else by a part of its label. The form's list and
// its Save both go by this, so that Enter picks the item that Save would have taken it for.
pub fn items_meant(typed: Str, entries: [Entry]) -> List<Entry> {
  claim every entry in result { says_item(typed, entries, entry.id) }

  if entries.first_where(it => label_of(it) == typed) is some(entry) { return [entry] }
  match typed.trim().to_int() {
    some(number) => entries.filter(it => it.number == number)
    none => entries.filter(it => text_search.contains(label_of(it), typed))
  }
}

fn read_item(typed: Str, entries: [Entry]) -> ItemId {
  claim if succeeds { says_item(typed, entries, result) }

  meant = items_meant(typed, entries)
  [entry] = meant else fail Problem { text: "Which item is “{typed}”? Choose it from the list." }
  entry.id
}

pub fn read_new_names(typed: [Text], known: [Text]) -> List<Text> {
  if typed.is_empty() { fail Problem { text: "Give at least one name." } }
  var names: List<Text> = copy known
  for name in typed { names.push(read_name(name, names)) }
  names[known.size..]
}

// The margin has only a name, so two councillors can't share one.
fn read_name(typed: Str, other_names: [Text]) -> Text {
  name = tidy(typed)
  if name.is_empty() { fail Problem { text: "Give the councillor a name." } }
  if other_names.any(other => unicode.name_key(other) == unicode.name_key(name)) {
    fail Problem { text: "There’s already a councillor called {name}." }
  }

  name
}

fn read_time_if_given(typed: TimeDraft, when: Str) -> Minute? {
  if typed.text.is_blank() { none } else { read_time(typed, when) }
}
