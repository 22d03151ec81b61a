// The book that lies open, which is saved in the browser. Other files change it only through here.
import router
import storage
import extra/undo
import widgets/dialog
import widgets/toasts
import ./rules/book { Book }
import ./rules/eligibility { Obstacle }
import ./rules/meeting { Heading, ItemId, Meeting, Seat }
import ./rules/sample { sample_meeting }
import ./rules/tally
import ./rules/wording

live saved = storage.slot(
  "minute-book",
  Book(sample_meeting()),
  area: :unsent,
  on.outside_change: forget_history(),
)

task guard_unsaved_changes {
  run while @saved.has_failed

  await router.ask_before_leaving("Leave, and lose the changes that couldn’t be saved?")
}

var history = undo.History<Book>.new(max_steps: 200)

pub live book = @saved.value
pub live meeting = @book.meeting
pub live entries = @meeting.entries()
pub live seats = @meeting.seats()
pub live is_sample = @meeting == sample_meeting()
pub live is_unreadable = @saved.is_unreadable
pub live can_undo = @history.can_undo()
pub live can_redo = @history.can_redo()

pub data Refusal { item: ItemId, name: Text, obstacle: Obstacle }

// The pin that was just refused, until it's dismissed or the book changes.
pub var refusal: Refusal? = none

pub fn dismiss_refusal() { @refusal = none }

// This runs when another tab changes the book, since Undo would then erase that tab's work.
fn forget_history() {
  @history.clear()
  @refusal = none
}

// A tab that was frozen in the background may have missed such a change.
pub fn catch_up() { @saved.read_again() }

// A press is aimed at the book that's drawn. In another, it could reach a different pin or item.
fn is_press_in_time() -> Bool {
  drawn = copy @book
  catch_up()
  if @book == drawn { return true }
  toasts.show("Another tab has changed the book. Look at it, and try again.", kind: :warning)
  false
}

fn save(changed: Book) {
  @refusal = none
  @saved.set(changed)
}

// Makes a change as one step of Undo, and returns the book as it was.
fn change<E>(make_change: fn(edit Book) fails E) -> ignorable Book {
  catch_up()
  before = copy @book
  var changed = copy before
  make_change(edit changed)
  save_change(before, changed)
  before
}

// The claims in app.stet say how these two books may differ.
fn save_change(before: Book, changed: Book) {
  if changed != before { @history.record(before) }
  save(changed)
}

pub fn step_back() {
  catch_up()
  var shown = copy @book
  if @history.undo(edit shown) { save(shown) }
}

pub fn step_forward() {
  catch_up()
  var shown = copy @book
  if @history.redo(edit shown) { save(shown) }
}

pub fn pin(item: ItemId, seat: Seat) {
  if not is_press_in_time() { return }
  var obstacle: Obstacle? = none
  change(it => obstacle = it.pin(item, seat.id))
  @refusal = obstacle.map(found => Refusal { item, name: seat.councillor.name, obstacle: found })
}

pub fn unpin(item: ItemId) {
  if is_press_in_time() { change(it => it.unpin(item)) }
}

pub fn reshare() {
  before = change(it => it.reshare())
  toasts.show(wording.moved(tally.count_moved(before, @book)))
}

// Corrects the record, and says what that did to the sharing. If `correct` fails, nothing is saved.
pub fn revise<E>(correct: fn(edit Meeting) fails E) {
  before = change(it => {
    var corrected = copy it.meeting
    correct(edit corrected)
    it.revise(corrected)
  })

  for sentence in tally.lost_pins(before, @book) {
    toasts.show(sentence, kind: :warning, duration: 0s)
  }

  moved = tally.count_moved(before, @book)
  if moved > 0 { toasts.show(wording.moved(moved)) }
}

pub type Replacement = next_meeting | other(Book)

// Undo doesn't outlast a reload, so this asks before it puts away any work of the clerk's own.
pub action open_instead(replacement: Replacement) {
  skip if running

  detail = "This browser keeps one meeting at a time."
  if is_her_work()
      and not await dialog.confirm(
        "Replace this meeting?",
        detail: detail,
        accept: "Replace",
        is_destructive: true,
      ) {
    return
  }

  replace_book(replacement)
}

fn is_her_work() -> Bool {
  catch_up()
  not @is_sample and (@entries.size + @seats.size > 0 or @meeting.heading != Heading {})
}

fn replace_book(replacement: Replacement) {
  catch_up()
  other = match replacement {
    :next_meeting => Book(@meeting.following())
    :other(given) => given
  }

  if other != @book { @history.record(@book) }
  save(other)
}
