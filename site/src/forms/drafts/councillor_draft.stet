// A councillor's attendance and interests, as they're typed into their form.
import text_search
import ../../rules/clock { Minute, Span, show }
import ../../rules/meeting { Councillor, Entry, ItemId }
import ./name_draft { read_name }
import ./problem { Problem }
import ./time_draft { TimeDraft, draft_of_time, read_span, read_time_if_given }

part councillor_draft_proof

pub data SpanDraft { from: TimeDraft = TimeDraft {}, to: TimeDraft = TimeDraft {} }

fn SpanDraft.is_blank(self) -> Bool { @from.text.is_blank() and @to.text.is_blank() }

pub data CouncillorDraft {
  name: Text,
  is_absent: Bool,
  arrived: TimeDraft,
  left: TimeDraft,
  stepped_out: List<SpanDraft>,
  withdrew_from: List<Text>,
  stayed_for: List<Text>,
}

pub fn draft_of_councillor(councillor: Councillor, entries: [Entry]) -> CouncillorDraft {
  CouncillorDraft {
    name: councillor.name,
    is_absent: councillor.is_absent,
    arrived: draft_of_time(councillor.arrived),
    left: draft_of_time(councillor.left),
    stepped_out: councillor.stepped_out.map(it => SpanDraft {
      from: draft_of_time(it.from),
      to: draft_of_time(it.to),
    }),
    withdrew_from: labels_of(councillor.withdrew_from, entries),
    stayed_for: labels_of(councillor.stayed_for, entries),
  }
}

pub fn CouncillorDraft.times(self) -> List<TimeDraft> {
  [@arrived, @left] + @stepped_out.flat_map(it => [it.from, it.to])
}

pub fn CouncillorDraft.to_councillor(self, other_names: [Text], entries: [Entry]) -> Councillor {
  // Whatever is typed is either recorded or refused.
  claim if succeeds { @says(result, entries) }

  name = read_name(@name, other_names)
  withdrew_from = @withdrew_from.map(typed => read_item(typed, entries))
  stayed_for = @stayed_for.map(typed => read_item(typed, entries))
  if stayed_for.any(id => withdrew_from.has(id)) {
    fail Problem { text: "They can’t have both withdrawn from an item and stayed for it." }
  }

  (arrived, left) =
    (read_time_if_given(@arrived, "they arrived"), read_time_if_given(@left, "they left"))
  if arrived is some(from) and left is some(to) and from >= to {
    fail Problem {
      text: "They have to leave after they arrive. If they came back, add a time out of the room.",
    }
  }

  filled_in = @stepped_out.filter(it => not it.is_blank())
  stepped_out = filled_in.map(it => read_span(it.from, it.to, "the absence"))

  // An absentee's times and interests are kept, in case the absence turns out to be the mistake.
  Councillor { name, is_absent: @is_absent, arrived, left, stepped_out, withdrew_from, stayed_for }
}

pub spec fn CouncillorDraft.says(self, saved: Councillor, entries: [Entry]) -> Bool {
  saved.is_absent == @is_absent
    and says_time(@arrived, saved.arrived)
    and says_time(@left, saved.left)
    and says_items(@withdrew_from, entries, saved.withdrew_from)
    and says_items(@stayed_for, entries, saved.stayed_for)
    and saved.stepped_out.all(it => @stepped_out.any(typed => says_span(typed, it)))
    and every typed in @stepped_out {
      typed.is_blank() or saved.stepped_out.any(it => says_span(typed, it))
    }
}

pub spec fn CouncillorDraft.has_ambiguous_time(self) -> Bool {
  @arrived.is_ambiguous()
    or @left.is_ambiguous()
    or @stepped_out.any(it => it.from.is_ambiguous() or it.to.is_ambiguous())
}

spec fn says_time(typed: TimeDraft, minute: Minute?) -> Bool {
  if typed.text.is_blank() {
    minute is none
  } else {
    minute is not none and clock.parse(typed.text) == minute
  }
}

spec fn says_span(typed: SpanDraft, span: Span) -> Bool {
  clock.parse(typed.from.text) == span.from and clock.parse(typed.to.text) == span.to
}

spec fn says_items(typed: [Text], entries: [Entry], ids: [ItemId]) -> Bool {
  ids.size == typed.size and every at in 0..ids.size { says_item(typed[at], entries, ids[at]) }
}

// It's one of the entries. A label means the entry that has it, and otherwise so does a number.
spec fn says_item(typed: Str, entries: [Entry], id: ItemId) -> Bool {
  if entries.any(it => label(it) == typed.bytes) {
    entries.any(it => it.id == id and label(it) == typed.bytes)
  } else {
    number = typed.trim().to_int()
    entries.any(it => it.id == id and (number is none or number == it.number))
  }
}

spec fn label(entry: Entry) -> [u8] {
  signed_decimal(entry.number) + [' '] + entry.item.title.bytes
}

pub fn label_of(entry: Entry) -> Text { "{entry.number} {entry.item.title}" }

fn labels_of(ids: [ItemId], entries: [Entry]) -> List<Text> {
  entries.filter(it => ids.has(it.id)).map(label_of)
}

// An item is named by its label or its number, or else by a part of its label. The form's list and
// its Save both go by this, so that Enter picks the item that Save would have taken it for.
pub fn items_meant(typed: Str, entries: [Entry]) -> List<Entry> {
  claim every entry in result { says_item(typed, entries, entry.id) }

  if entries.first_where(it => label_of(it) == typed) is some(entry) { return [entry] }
  match typed.trim().to_int() {
    some(number) => entries.filter(it => it.number == number)
    none => entries.filter(it => text_search.contains(label_of(it), typed))
  }
}

fn read_item(typed: Str, entries: [Entry]) -> ItemId {
  claim if succeeds { says_item(typed, entries, result) }

  meant = items_meant(typed, entries)
  [entry] = meant else fail Problem { text: "Which item is “{typed}”? Choose it from the list." }
  entry.id
}
