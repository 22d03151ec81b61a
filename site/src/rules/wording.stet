// The sentences that the page makes from the record. A letter, the covering note and the timeline
// each put their own text together.
import time
import ./book { Book }
import ./clock { show }
import ./eligibility { Obstacle }
import ./loss { Loss }
import ./meeting { Councillor, Entry, Heading, Seat }
import ./tally

const weekdays = ["Monday", "Tuesday", "Wednesday", "Thursday", "Friday", "Saturday", "Sunday"]

pub fn long_date(date: time.Date) -> Text {
  "{weekdays[date.weekday() - 1]} {date.day} {time.month_names[date.month - 1]} {date.year}"
}

pub fn short_date(date: time.Date) -> Text {
  "{date.day} {time.month_names[date.month - 1][..3]} {date.year}"
}

pub fn words(count: Int) -> Text { count.with_noun("word", "words") }

pub fn occasion(heading: Heading) -> Text {
  parts: List<Text> = [heading.title, heading.date.map(date => long_date(date)) else ""]
  parts.filter(part => not part.is_empty()).join(", ")
}

pub fn letterhead(heading: Heading) -> Text {
  lines: List<Text> = ["Draft minutes", heading.council, occasion(heading)]
  lines.filter(line => not line.is_empty()).join("\n")
}

pub fn listed(parts: [Text]) -> Text {
  if parts.size < 2 { return parts.join("") }
  "{parts[..parts.size - 1].join(", ")} and {parts[parts.size - 1]}"
}

// A ribbon has room for little more than a surname, so that's used unless someone else shares it.
pub fn short_name(name: Str, everyone: [Text]) -> Text {
  if everyone.count(other => surname(other) == surname(name)) > 1 { name } else { surname(name) }
}

fn surname(name: Str) -> Str { name.cut_last(' ').1 else name }

// Says what a councillor did, to follow their name.
pub fn reason(obstacle: Obstacle) -> Text {
  match obstacle {
    :not_recorded => "is no longer in the book, or the item isn’t"
    :declared_interest => "declared an interest in it"
    :absent => "was absent from the meeting"
    :arrived_late(minute) => "didn’t arrive until {show(minute)}"
    :left_early(minute) => "left at {show(minute)}"
    :stepped_out(away) => "was out of the room from {show(away.from)} to {show(away.to)}"
    :withdrew_from_another(away) =>
      "was out for another item from {show(away.from)} to {show(away.to)}"
  }
}

pub fn verdict(book: Book) -> Text {
  if book.awaits_sharing { return "The pins have changed since this was shared out." }
  if book.could_be_evener { return "What hasn’t gone out could be shared more evenly." }
  any_sent = not book.post.sent.is_empty()
  if not book.is_shared_exactly() {
    around = if any_sent { " around what has gone out" } else { "" }
    return "This is the most even sharing found{around}. There are too many to try them all."
  }

  match (tally.count_pins(book) > 0, any_sent) {
    (false, false) => "This is as even as attendance permits."
    (true, false) => "This is as even as attendance and the pins permit."
    (false, true) => "This is as even as attendance and what has gone out permit."
    (true, true) => "This is as even as attendance, the pins and what has gone out permit."
  }
}

// The number is looked up afresh, since the old one may have passed to another item.
pub fn notice_of(lost: Loss, entries: [Entry]) -> Text {
  item = match entries.first_where(entry => entry.id == lost.item) {
    some(entry) => "minute {entry.number}"
    none => "“{lost.title}”"
  }

  why = match (lost.obstacle, lost.what) {
    (:not_recorded, :pin) => "its checker has been removed"
    (:not_recorded, _) => "{lost.name} has been removed"
    else => "{lost.name} {reason(lost.obstacle)}"
  }

  match lost.what {
    :pin => "The pin on {item} has come out, because {why}."
    :checker(_) => "The checker who was sent {item} no longer has it, because {why}."
  }
}

pub fn moved(count: Int) -> Text {
  if count == 0 {
    "Nothing needed to move."
  } else {
    "{count.with_noun("item", "items")} changed hands."
  }
}

pub fn covering_note_marked(letters_due: [Seat]) -> Text {
  owners = listed(letters_due.map(seat => "{seat.councillor.name}’s"))
  match letters_due.size {
    0 => "Every item with a checker has gone out."
    1 => "Marked as sent. {owners} letter still has to go."
    else => "Marked as sent. {owners} letters still have to go."
  }
}

pub fn minute_numbers(numbers: [Text]) -> Text {
  "{if numbers.size == 1 { "minute" } else { "minutes" }} {listed(numbers)}"
}

pub fn attendance(councillor: Councillor, entries: [Entry]) -> Text {
  if councillor.is_absent { return "Absent" }
  var parts = List<Text>()
  if councillor.arrived is some(minute) { parts.push("Arrived {show(minute)}") }
  for away in councillor.stepped_out { parts.push("Out {away.text()}") }
  if councillor.left is some(minute) { parts.push("Left {show(minute)}") }
  interests = entries.filter(entry => councillor.has_interest_in(entry.id))
  if interests.size > 0 {
    parts.push("Interest in {listed(interests.map(it => "{it.number}"))}")
  }

  if parts.is_empty() { "Present throughout" } else { parts.join(" · ") }
}
