// Each councillor's letter.
import time
import ./book { Book }
import ./meeting { CouncillorId, Entry, Heading }
import ./post { Stage, has_its_number_if_new }
import ./wording

// An item that the letter asks them to check.
pub data Request { entry: Entry, stage: Stage, former_number: Int? }

// An item that they no longer need to check. One that has been removed has no number.
pub data Release { number: Int?, title: Text }

pub data Letter {
  heading: Heading,
  to: CouncillorId,
  name: Text,
  requests: List<Request>,
  releases: List<Release>,
}

// This is none if there's no such councillor.
pub fn letter_to(book: Book, who: CouncillorId) -> Letter? {
  claim (result is none) == not book.meeting.councillors.has(who)
  claim if result is some(letter) {
    every id, item in book.meeting.items {
      letter.requests.any(
        it => it.entry.id == id and it.entry.item == item and it.stage == book.post.stage(id)
      ) == (book.checkers[id].who() == who and book.post.stage(id) is not :queried | :agreed)
    }
  }

  name = try book.meeting.councillors.get(who)?.name
  entries = book.meeting.entries()
  requests = entries
    .filter(entry => book.checkers[entry.id].who() == who)
    .filter(entry => book.post.stage(entry.id) is :not_sent | :sent | :changed)
    .map(entry => Request {
      entry,
      stage: book.post.stage(entry.id),
      former_number: book.post.sent.get(entry.id)?.former_number(entry.number),
    })

  releases = book.post.untold
    .filter((told, _) => told.0 == who and book.checkers.get(told.1)?.who() != who)
    .map((told, title) => match entries.first_where(entry => entry.id == told.1) {
      some(entry) => Release { number: entry.number, title: entry.item.title }
      none => Release { number: none, title }
    })

  Letter {
    heading: book.meeting.heading,
    to: who,
    name,
    requests,
    releases: releases.sorted_by(it => it.number else Int.max_value()),
  }
}

// Returns false if the letter that the clerk saw is empty or out of date.
pub fn mark_sent(edit book: Book, seen: Letter, today: time.Date) -> Bool {
  claim result == (not seen.is_empty() and letter_to(old book, seen.to) == seen)
  claim if not result { identical(book, old book) }

  // Nothing is recorded as sent unless it was in that letter, as it's now worded.
  claim every id, sending in book.post.sent {
    (old book).post.sent.get(id) == sending
      or (sending.to == seen.to
        and seen.requests.any(it => it.entry.id == id and it.entry.item == sending.item))
  }

  claim every it in seen.requests { has_its_number_if_new((old book).post, book.post, it.entry) }

  if seen.is_empty() or letter_to(book, seen.to) != seen { return false }
  book.mark_sent(:letter(seen.to), today)
  true
}

pub fn Letter.is_empty(self) -> Bool { @requests.is_empty() and @releases.is_empty() }

// Whether it has anything that its councillor hasn't yet been told.
pub fn Letter.is_due(self) -> Bool {
  @requests.any(request => request.stage != :sent) or not @releases.is_empty()
}

pub fn Letter.text(self) -> Text {
  var paragraphs: List<Text> = [wording.letterhead(@heading), "Dear {@name},"]
  if @is_empty() { paragraphs.push("There’s nothing for you to check.") }
  if not @requests.is_empty() {
    paragraphs.push("Please read what follows closely, and tell me whether you agree it.")
  }

  paragraphs.append(@requests.map(request => request.text()))
  if not @releases.is_empty() { paragraphs.push(@releases.map(it => it.text()).join("\n")) }
  paragraphs.join("\n\n")
}

fn Request.text(self) -> Text {
  item = @entry.item
  var lines: List<Text> = ["{@entry.number} {item.title} ({item.span.text()})"]
  if @former_number is some(number) { lines.push("[Sent to you as {number}]") }
  if @stage == :changed { lines.push("[Changed since it was sent to you]") }
  if not item.summary.is_empty() { lines.push(item.summary) }
  lines.join("\n")
}

fn Release.text(self) -> Text {
  match @number {
    some(number) => "You no longer need to check {number} {@title}."
    none => "You no longer need to check “{@title}”."
  }
}
