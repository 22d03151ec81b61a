// A plain model of letters and replies, which follows the rules in README.md. It takes the checkers
// of what hasn't gone out from the book, since sharing.tests has its own model of those.
import json
import time
import ../book_file
import ./book { Book }
import ./eligibility { may_check }
import ./helpers { correct, correct_councillor, correct_item, monday, random_meeting, span }
import ./letter { letter_to }
import ./meeting { CouncillorId, Cut, Entry, ItemId }
import ./post { Mailing, Stage }
import ./progress { progress_of }

data Row {
  checker: CouncillorId?,
  stage: Stage = :not_sent,
  date: time.Date? = none,
  comment: (CouncillorId, Text)? = none,
}

data Model {
  rows: Map<ItemId, Row>,
  released: Set<(CouncillorId, ItemId)> = Set(),
  // The number that each item had when it was last given a date.
  numbers: Map<ItemId, Int> = Map(),
}

fn Model.send(edit self, entries: [Entry], mailing: Mailing, today: time.Date) {
  for entry in entries {
    edit row = @rows[entry.id]
    is_marked = match mailing {
      :covering_note => row.checker is not none and row.stage == :not_sent
      :letter(who) => row.checker == who and row.stage is :not_sent | :changed
    }

    if is_marked {
      (row.stage, row.date) = (:sent, today)
      @numbers[entry.id] = entry.number
    }
  }
}

fn Model.take_away(edit self, id: ItemId) {
  edit row = @rows[id]
  if row.stage != :not_sent and row.checker is some(who) { @released.add((who, id)) }
  (row.stage, row.date) = (:not_sent, none)
}

type Step =
  | mark
  | mark_all
  | agree
  | query
  | take_back
  | pin
  | unpin
  | reshare
  | retitle
  | reword
  | recount
  | retime
  | take_first
  | renumber
  | absent
  | drop_item
  | resign
  | split

// Returns false if the item is too short. A split takes nothing from a checker, so this looks for
// that before `take_step` lets the model follow who's eligible.
fn split(edit book: Book, edit model: Model, id: ItemId, day: Int) -> Bool {
  whole = copy book.meeting.items[id]
  if whole.span.minutes() == 1 or whole.words == 1 { return false }
  at = whole.span.from + 1 + day % (whole.span.minutes() - 1)
  pins = book.checkers.filter((_, checker) => checker is :pinned(_))
  var second = id
  correct(edit book, it => {
    second = it.split_item(id, Cut { at, title: "The rest", words: whole.words / 2 })
  })

  expect book.checkers.filter((_, checker) => checker is :pinned(_)) == pins
  expect model.rows.all((other, row) => {
    row.stage == :not_sent or book.checkers[other].who() == row.checker
  })

  if model.rows[id].stage != :not_sent { model.rows[id].stage = :changed }
  model.rows[second] = Row { checker: none }
  true
}

fn take_step(
  edit book: Book,
  edit model: Model,
  step: Step,
  id: ItemId,
  who: CouncillorId,
  day: Int,
) {
  today = monday.plus_days(day) else panic("that's too far off")
  was = copy model.rows[id]
  is_asked = was.stage is :sent | :queried | :agreed
  match step {
    :mark => {
      seen = letter_to(book, who) else panic("every councillor has a letter")
      expect letter.mark_sent(edit book, seen, today) == not seen.is_empty()
      model.send(book.meeting.entries(), :letter(who), today)
      model.released = Set.of(model.released.keys().filter(it => it.0 != who))
    }
    :mark_all => {
      book.mark_sent(:covering_note, today)
      model.send(book.meeting.entries(), :covering_note, today)
    }
    :agree => {
      book.record_reply(id, :agreed) catch _ { expect not is_asked }
      if is_asked {
        model.rows[id] = Row { ..was, stage: :agreed, comment: none }
      }
    }
    :query => {
      book.record_reply(id, :queried("Why {day}?")) catch _ { expect not is_asked }
      if is_asked and was.checker is some(author) {
        model.rows[id] = Row { ..was, stage: :queried, comment: (author, "Why {day}?") }
      }
    }
    :take_back => {
      book.take_back_reply(id)
      if is_asked { model.rows[id] = Row { ..was, stage: :sent, comment: none } }
    }
    :pin => if book.pin(id, who) is none and was.checker != who {
      model.take_away(id)
      model.rows[id].checker = who
    }
    :unpin => book.unpin(id)
    :reshare => book.reshare()
    :retitle => correct_item(edit book, id, it => it.title += "!")
    :reword => correct_item(edit book, id, it => it.summary += "!")
    :recount => correct_item(edit book, id, it => it.words += 100)
    :retime => correct_item(edit book, id, it => it.span.to += 1)
    :take_first => correct_item(edit book, id, it => it.span = span("23:00", "23:05"))
    :renumber => correct(edit book, it => it.heading.first_number = 1 + day % 3)
    :absent => correct_councillor(edit book, who, it => it.is_absent = not it.is_absent)
    :drop_item => correct(edit book, it => it.remove_item(id))
    :resign => correct(edit book, it => it.remove_councillor(who))
    :split => if not split(edit book, edit model, id, day) { return }
  }

  if step is :retitle | :reword | :recount and is_asked { model.rows[id].stage = :changed }
  for other in model.rows.keys() {
    if model.rows[other].checker is some(checker) and not may_check(book.meeting, checker, other) {
      model.take_away(other)
    }
  }

  model.rows.retain((other, _) => book.meeting.items.has(other))
  if step is :reshare | :recount | :retime | :take_first | :absent | :drop_item | :resign | :split {
    for other, edit row in model.rows {
      if row.stage == :not_sent { row.checker = book.checkers[other].who() }
    }
  }
}

// Whoever was sent an item under another number is told which, just under its title.
fn expect_the_number(text: Str, entry: Entry, model: Model) {
  title = "\n{entry.number} {entry.item.title} ({entry.item.span.text()})"
  below = text.cut_text(title).1 else panic("the letter doesn't have that item")
  if model.rows[entry.id].date is not none and model.numbers[entry.id] != entry.number {
    expect below.starts_with("\n[Sent to you as {model.numbers[entry.id]}]")
  } else {
    expect not below.starts_with("\n[Sent to you as")
  }
}

fn expect_alike(book: Book, model: Model) {
  for id, row in model.rows {
    expect row == Row {
      checker: book.checkers[id].who(),
      stage: book.post.stage(id),
      date: book.post.sent.get(id)?.date,
      comment: book.post.comments.get(id).map(it => (it.author, copy it.text)),
    }
  }

  var due = List<CouncillorId>()
  for who, _ in book.meeting.councillors {
    written = letter_to(book, who) else panic("every councillor has a letter")
    theirs = model.rows.filter((_, row) => row.checker == who)
    asked = theirs.filter((_, row) => row.stage is not :queried | :agreed)
    released = model.released.keys().filter(it => it.0 == who and not theirs.has(it.1))
    expect Set.of(written.requests.map(it => it.entry.id)) == Set.of(asked.keys())
    for request in written.requests { expect_the_number(written.text(), request.entry, model) }
    expect written.releases.size == released.size
    if released.size > 0 or asked.any((_, row) => row.stage != :sent) { due.push(who) }
  }

  so_far = progress_of(book)
  expect so_far.letters_due.map(seat => seat.id) == due
  expect so_far.agreed == model.rows.count((_, row) => row.stage == :agreed)
  expect so_far.with_a_checker == model.rows.count((_, row) => row.checker is not none)
  expect so_far.queried.size == model.rows.count((_, row) => row.stage == :queried)
  expect so_far.awaited.sum(it => it.numbers.size)
    == model.rows.count((_, row) => row.stage == :sent)
}

test "after any steps, the stages, letters and progress are the model's, and a file keeps them" (
  seed: u64,
  begins_sent: Bool,
  steps: List<(Step, u8, u8)>,
) {
  var book = Book(random_meeting(seed, 3, 4))
  var model = Model {
    rows: Map.of(book.checkers.keys(), id => (id, Row { checker: book.checkers[id].who() })),
  }

  if begins_sent {
    book.mark_sent(:covering_note, monday)
    model.send(book.meeting.entries(), :covering_note, monday)
  }

  for day, (step, item, councillor) in steps {
    (ids, everyone) = (book.meeting.items.keys(), book.meeting.councillors.keys())
    if ids.is_empty() or everyone.is_empty() { return }
    take_step(
      edit book,
      edit model,
      step,
      ids[item % ids.size],
      everyone[councillor % everyone.size],
      day,
    )
    expect_alike(book, model)
    expect book_file.open(json.encode(book))?.book == book
  }
}
