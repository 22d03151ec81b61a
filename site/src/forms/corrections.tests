import ../rules/clock { Minute, show }
import ../rules/helpers { item }
import ./drafts { TimeDraft }

// Types an arrival into a meeting that began at `began`, and returns what's saved.
fn arrive(typed: Str, began: Str) -> Minute? {
  var record = Meeting()
  record.add_item(item("Last", "04:00", "04:30"))
  record.add_item(item("First", began, "04:00"))
  who = record.add_councillor(Councillor { name: "Ada" })
  var draft = drafts.draft_of_councillor(record.councillors[who], [])
  draft.arrived.text = typed
  seat = copy record.seats()[0]
  save_councillor(edit record, seat, [], draft)
  record.councillors[who].arrived
}

test "just 10:00 to 12:59 is refused, just in the evening, and both ways out mean what they say" {
  (began, is_evening) = each(("05:00", false), ("16:59", false), ("17:00", true), ("00:30", true))
  for minute in clock.day_start..clock.day_end {
    typed = show(minute)
    expect arrive(typed.replace(":", ""), began) == minute
    if is_evening and minute / 60 is 10..=12 {
      (night, day) = (show(minute + 12 * 60), typed + if minute / 60 == 12 { "pm" } else { "am" })
      refusal = "This is an evening meeting. Type {night} for the night, or {day} for the day."
      expect problem_with(typed, began) == refusal and problem_with(" {typed} ", began) == refusal
      expect arrive(night, began) == minute + 12 * 60 and arrive(day, began) == minute
    } else {
      expect arrive(typed, began) == minute
    }
  }
}

fn problem_with(typed: Str, began: Str) -> Text? {
  _ = arrive(typed, began) catch problem { return problem.text }
  none
}
