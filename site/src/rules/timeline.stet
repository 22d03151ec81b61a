// The rows of the minutes: the items, the pauses between them, and who came and went during each.
import ./clock { Minute, Span, show }
import ./meeting { Councillor, Entry, ItemId, Meeting }
import ./wording

// A row with no entry is a pause.
pub data Row { key id: Text, span: Span, entry: Entry? = none, notes: List<Text> = [] }

pub fn rows(meeting: Meeting) -> List<Row> {
  var all = items_and_pauses(meeting)
  if all.is_empty() { return all }

  // A movement from before the first item is noted under that item.
  for (minute, note) in meeting.councillors.values().flat_map(movements).sorted_by(it => it.0) {
    all[all.find_last_where(row => row.span.from <= minute) else 0].notes.push(note)
  }

  all
}

fn items_and_pauses(meeting: Meeting) -> List<Row> {
  var all = List<Row>(), reached: Minute? = none
  for entry in meeting.entries() {
    span = entry.item.span
    if reached is some(from) and from < span.from {
      all.push(Row { id: "pause {from}", span: Span { from, to: span.from } })
    }

    all.push(Row { id: "item {Int(entry.id)}", span, entry, notes: interests(meeting, entry.id) })
    reached = max(span.to, reached else span.to)
  }

  all
}

fn movements(councillor: Councillor) -> List<(Minute, Text)> {
  if councillor.is_absent { return [] }
  name = councillor.name
  var found = List<(Minute, Text)>()
  if councillor.arrived is some(at) { found.push((at, "{name} arrived at {show(at)}.")) }
  if councillor.left is some(at) { found.push((at, "{name} left at {show(at)}.")) }
  for away in councillor.stepped_out {
    found.push((away.from, "{name} stepped out from {show(away.from)} to {show(away.to)}."))
  }

  found
}

fn interests(meeting: Meeting, id: ItemId) -> List<Text> {
  present = meeting.councillors.values().filter(it => not it.is_absent)
  withdrew = present.filter(it => it.withdrew_from.has(id)).map(it => copy it.name)
  stayed = present.filter(it => it.stayed_for.has(id)).map(it => copy it.name)
  var notes = List<Text>()
  if withdrew.size > 0 {
    notes.push("{wording.listed(withdrew)} declared an interest and withdrew.")
  }

  if stayed.size > 0 {
    notes.push("{wording.listed(stayed)} declared an interest and stayed.")
  }

  notes
}

// A councillor's times that fall before the first item or after the last, and so may be mistyped.
pub fn stray_times(meeting: Meeting, councillor: Councillor) -> List<Text> {
  hours = meeting.hours() else return []
  movements(councillor).filter(it => it.0 < hours.from or it.0 > hours.to).map(it => show(it.0))
}
