import ../rules/clock { Minute, show }
import ../rules/helpers { item }
import ../rules/meeting { Item }
import ../rules/sample { sample_meeting }
import ./drafts/councillor_draft { draft_of_councillor }
import ./drafts/time_draft { TimeDraft }

// Types an arrival into a meeting that began at `began`, and returns what's saved.
fn arrive(typed: Str, began: Str) -> Minute? {
  var record = Meeting()
  record.add_item(item("Last", "04:00", "04:30"))
  record.add_item(item("First", began, "04:00"))
  who = record.add_councillor(Councillor { name: "Ada" })
  var draft = draft_of_councillor(record.councillors[who], [])
  draft.arrived.text = typed
  seat = copy record.seats()[0]
  save_councillor(edit record, seat, [], draft)
  record.councillors[who].arrived
}

test "just 10:00 to 12:59 is refused, just in the evening, and both ways out mean what they say" {
  (began, is_evening) = each(("05:00", false), ("16:59", false), ("17:00", true), ("00:30", true))
  for minute in clock.day_start..clock.day_end {
    typed = show(minute)
    expect arrive(typed.replace(":", ""), began) == minute
    if is_evening and minute / 60 is 10..=12 {
      (night, day) = (show(minute + 12 * 60), typed + if minute / 60 == 12 { "pm" } else { "am" })
      refusal = "This is an evening meeting. Type {night} for the night, or {day} for the day."
      expect problem_with(typed, began) == refusal and problem_with(" {typed} ", began) == refusal
      expect arrive(night, began) == minute + 12 * 60 and arrive(day, began) == minute
    } else {
      expect arrive(typed, began) == minute
    }
  }
}

fn problem_with(typed: Str, began: Str) -> Text? {
  _ = arrive(typed, began) catch problem { return problem.text }
  none
}

fn typed_split(at: Str, words: Str, title: Str = "The precept") -> SplitDraft {
  SplitDraft { at: TimeDraft { text: at }, title, words }
}

// Returns the reason if the split is refused.
fn try_split(edit record: Meeting, at: Int, draft: SplitDraft) -> Text? {
  (before, opened) = (copy record, copy record.entries()[at])
  split_item(edit record, opened, draft) catch problem {
    expect record == before
    return problem.text
  }

  none
}

test "the budget can be split at each minute inside it, and at no other in the day" {
  for minute in clock.day_start..clock.day_end {
    var record = sample_meeting()
    refusal = try_split(edit record, 4, typed_split(show(minute).replace(":", ""), "300"))
    if clock.at(19, 53) <= minute <= clock.at(20, 24) {
      expect refusal is none and record.entries()[5].item.span.from == minute
    } else {
      expect refusal == "The second part has to begin after 19:52 and before 20:25."
    }
  }
}

test "a split's fields are read as the other forms' are" {
  var record = Meeting()
  record.add_item(item("Budget", "23:30", "00:30", words: 1_201))
  draft = SplitDraft {
    ..typed_split(each("00:15", "0015", " 12.15am "), " 1,200 ", title: " The  precept "),
    first_summary: "Noted.\n\n  Then \n",
    second_summary: " resolved.\n",
  }

  expect try_split(edit record, 0, draft) is none
  expect record.items.values() == [
    Item { ..item("Budget", "23:30", "00:15", words: 1), summary: "Noted.\n\n  Then" },
    Item { ..item("The precept", "00:15", "00:30", words: 1_200), summary: "resolved." },
  ]
}

test "a split is refused for a time that's unclear, a part with no words, or a blank title" {
  var record = sample_meeting()
  for at in ["", "8.11", "soon"] {
    expect try_split(edit record, 4, typed_split(at, "300"))
      == "Give the time the second part began, such as 19:30 or 7.30pm."
  }

  expect try_split(edit record, 4, typed_split("10:15", "300"))
    == "This is an evening meeting. Type 22:15 for the night, or 10:15am for the day."
  for words in ["", "0", "-1", "1.5", "760", "761", "100000", "99999999999999999999"] {
    expect try_split(edit record, 4, typed_split("20:11", words))
      == "Each part needs at least one word. Give a whole number from 1 to 759."
  }

  for title in ["", "  ", "\u{A0}\t"] {
    expect try_split(edit record, 4, typed_split("20:11", "300", title: title))
      == "Give the second part a title."
  }
}

test "a daytime item is split at 10:15, unless it has only one minute or one word" {
  (to, words, refusal) = each(
    ("10:16", 2, none),
    ("10:15", 2, some("This item lasts only a minute, so it can’t be split.")),
    ("10:16", 1, some("This item has only one word, so it can’t be split.")),
  )

  var record = Meeting()
  record.add_item(item("Bins", "10:14", to, words: words))
  expect try_split(edit record, 0, typed_split("10:15", "1")) == refusal
}
