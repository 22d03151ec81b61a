// The book that lies open, which is saved in the browser. Other files change it only through here.
import locale
import router
import storage
import time
import extra/undo
import widgets/dialog
import widgets/toasts
import ./rules/book { Book }
import ./rules/covering_note { CoveringNote }
import ./rules/eligibility { Obstacle, may_check }
import ./rules/enquiry { Enquiry }
import ./rules/letter { Letter }
import ./rules/meeting { Entry, Heading, ItemId, Meeting, Seat }
import ./rules/post { Post, Reply }
import ./rules/sample { sample_meeting }
import ./rules/tally { Loss }
import ./rules/wording

const book_key = "minute-book"

live saved = storage.slot(
  book_key,
  Book(sample_meeting()),
  area: :unsent,
  on.outside_change: follow_other_tab(),
)

// From the book alone, other tabs couldn't tell that it had been replaced, and not just corrected.
live replacements =
  storage.slot("books-replaced", 0, shows_notice: false, on.outside_change: @losses.clear())

task guard_unsaved_changes {
  run while @saved.has_failed

  await router.ask_before_leaving("Leave, and lose the changes that couldn’t be saved?")
}

var history = undo.History<Book>.new(max_steps: 200)

pub live book = @saved.value
pub live meeting = @book.meeting
pub live entries = @meeting.entries()
pub live seats = @meeting.seats()
pub live is_sample = @meeting == sample_meeting()
pub live is_unreadable = @saved.is_unreadable
pub live can_undo = @history.can_undo()
pub live can_redo = @history.can_redo()

// `attempt` tells a refusal from an earlier one that says the same.
pub data Refusal { item: ItemId, name: Text, obstacle: Obstacle, attempt: Int }

// The pin that was just refused, until it's dismissed or the book changes.
pub var refusal: Refusal? = none

pub fn dismiss_refusal() { @refusal = none }

// Each stays until it's dismissed, its item has the pin or the checker again, or the book is
// replaced.
pub var losses: List<Loss> = []

tested claim @losses.all(loss => loss.still_stands(@book))

pub fn dismiss_loss(loss: Loss) { @losses.retain(other => other != loss) }

fn drop_stale_notices() {
  @refusal = none
  @losses.retain(loss => loss.still_stands(@book))
}

// Once another tab has changed the book, Undo would erase that tab's work.
fn follow_other_tab() {
  @history.clear()
  drop_stale_notices()
}

// A tab that was frozen in the background may have missed such a change.
pub fn catch_up() {
  @saved.read_again()
  @replacements.read_again()
}

// Catches up. If that brings up the warning of an unreadable meeting, she hasn't seen it yet.
pub fn finds_unreadable() -> Bool {
  was_warned = @is_unreadable
  catch_up()
  @is_unreadable and not was_warned
}

// This is none if another tab has replaced it meanwhile.
pub fn unreadable_text() -> Text? {
  if is_press_in_time() { Storage.get(:unsent, book_key) } else { none }
}

// A press is aimed at the book that's drawn. In another, it could reach a different pin or item.
fn is_press_in_time() -> Bool {
  (drawn, was_unreadable) = (copy @book, @is_unreadable)
  catch_up()
  if @book == drawn and @is_unreadable == was_unreadable { return true }
  warn_of_other_tab()
  false
}

fn warn_of_other_tab() {
  toasts.show("Another tab has changed the book. Look at it, and try again.", kind: :warning)
}

fn save(changed: Book, is_replacement: Bool = false) {
  @saved.set(changed)
  drop_stale_notices()
  if is_replacement {
    @losses.clear()
    @replacements.set(@replacements.value + 1)
  }
}

// Makes a change as one step of Undo, and returns the book as it was.
fn change<E>(make_change: fn(edit Book) fails E) -> ignorable Book {
  catch_up()
  before = copy @book
  var changed = copy before
  make_change(edit changed)
  save_change(before, changed)
  before
}

// The claims in app.stet say how these two books may differ.
fn save_change(before: Book, changed: Book) {
  if changed != before { @history.record(before) }
  save(changed)
}

pub fn step_back() {
  catch_up()
  var shown = copy @book
  if @history.undo(edit shown) { save(shown) }
}

pub fn step_forward() {
  catch_up()
  var shown = copy @book
  if @history.redo(edit shown) { save(shown) }
}

pub fn pin(item: ItemId, seat: Seat) {
  if not is_press_in_time() { return }
  attempt = (@refusal?.attempt else 0) + 1
  var obstacle: Obstacle? = none
  change(it => obstacle = it.pin(item, seat.id))
  @refusal =
    obstacle.map(found => Refusal { item, name: seat.councillor.name, obstacle: found, attempt })
}

// A ribbon is easily touched by mistake, so this asks before it takes an item that has gone out.
pub action pin_by_ribbon(entry: Entry, seat: Seat) {
  skip if running

  if not is_press_in_time() { return }
  seen = copy @book
  if seen.post.sent.get(entry.id) is some(sending)
      and sending.to != seat.id
      and may_check(seen.meeting, seat.id, entry.id)
      and not await dialog.confirm(
        "Take minute {entry.number} from {seen.meeting.councillors[sending.to].name}?",
        detail: "It’s {sending.stage.label}. Pinning it to {seat.councillor.name} makes it Not sent.",
        accept: "Pin it",
        is_destructive: true,
      ) {
    return
  }

  pin_if_unchanged(seen, entry.id, seat)
}

// Her answer was about the book that she saw, and another tab may have changed it since.
fn pin_if_unchanged(seen: Book, item: ItemId, seat: Seat) {
  if @book == seen { pin(item, seat) } else { warn_of_other_tab() }
}

pub fn unpin(item: ItemId) {
  if is_press_in_time() { change(it => it.unpin(item)) }
}

pub fn reshare() {
  before = change(it => it.reshare())
  toasts.show(wording.moved(tally.moved(before, @book).size))
}

// Corrects the record, and says what that did to the sharing. If `correct` fails, nothing is saved.
pub fn revise<E>(correct: fn(edit Meeting) fails E) {
  before = change(it => {
    var corrected = copy it.meeting
    correct(edit corrected)
    it.revise(corrected)
  })

  @losses.append(tally.losses(before, @book))

  // An item that had gone out has a notice of its own, which Undo takes away.
  moved = tally.moved(before, @book)
  if moved.any(id => not before.post.sent.has(id)) { toasts.show(wording.moved(moved.size)) }
}

// These two return the problem that stopped them, if any.
pub fn mark_letter_sent(seen: Letter?) -> Text? {
  mark(
    "this letter",
    (edit it, today) => seen is some(sent) and letter.mark_sent(edit it, sent, today),
  )
}

pub fn mark_all_sent(seen: CoveringNote) -> Text? {
  mark("the note or its items", (edit it, today) => covering_note.mark_sent(edit it, seen, today))
}

fn mark(what: Str, send: fn(edit Book, time.Date) -> Bool) -> Text? {
  if finds_unreadable() {
    return "The meeting that was saved here can’t be read. Close this, and see the warning."
  }

  today = locale.local_date(Clock.now()) else panic("the browser doesn't know its own time zone")
  var is_marked = false
  change(it => is_marked = send(edit it, today))
  if is_marked { return none }
  "Another tab has changed {what}, so nothing is marked. Look at it again before you send it."
}

pub fn record_reply(seen: Enquiry, reply: Reply) {
  change(it => enquiry.record_reply(edit it, seen, reply))
}

pub fn take_back_reply(seen: Enquiry) { change(it => enquiry.take_back_reply(edit it, seen)) }

pub type Replacement = next_meeting | other(Book)

// Undo doesn't outlast a reload, so this asks before it puts away any work of the clerk's own.
pub action open_instead(replacement: Replacement) {
  skip if running

  if finds_unreadable() { return }
  detail = "This browser keeps one meeting at a time."
  if is_her_work()
      and not await dialog.confirm(
        "Replace this meeting?",
        detail: detail,
        accept: "Replace",
        is_destructive: true,
      ) {
    return
  }

  replace_book(replacement)
}

fn is_her_work() -> Bool {
  catch_up()
  if @book.post != Post {} { return true }
  not @is_sample and (@entries.size + @seats.size > 0 or @meeting.heading != Heading {})
}

fn replace_book(replacement: Replacement) {
  catch_up()
  other = match replacement {
    :next_meeting => Book(@meeting.following())
    :other(given) => given
  }

  if other != @book { @history.record(@book) }
  save(other, is_replacement: true)
}
