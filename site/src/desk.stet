// The book that lies open: its saving in the browser, its Undo, and its keeping up with other tabs.
//
// Another tab may have changed the book without this one hearing of it, so every button has to
// catch up. What a new one needs depends on what it's aimed at:
//
// - The book as a whole, like Undo or Share out. It needs nothing, since all that changes the book
//   here catches up first. One that only reads the book, like Print, calls `catch_up` itself.
// - Something that's drawn, like a ribbon. It stops unless `catch_up_for_press` lets it go ahead.
// - What a dialog opened with, like Save. It hands that to a rule, which compares it with the
//   latest book inside `change`.
//
// A button that shouldn't overwrite a saved meeting before the clerk has been warned that it can't
// be read also stops if `catch_up` returns `:unreadable`. `catch_up_for_press` covers that.
import router
import storage
import extra/undo
import widgets/toasts
import ./notices
import ./rules/book { Book }
import ./rules/sample { sample_meeting }

const book_key = "minute-book"

live saved = storage.slot(
  book_key,
  Book(sample_meeting()),
  area: :unsent,
  on.outside_change: follow_other_tab(),
)

// From the book alone, other tabs couldn't tell that it had been replaced, and not just corrected.
live replacements =
  storage.slot("books-replaced", 0, shows_notice: false, on.outside_change: notices.clear_losses())

task guard_unsaved_changes {
  run while @saved.has_failed

  await router.ask_before_leaving("Leave, and lose the changes that couldn’t be saved?")
}

var history = undo.History<Book>.new(max_steps: 200)

pub live book = @saved.value
pub live meeting = @book.meeting
pub live entries = @meeting.entries()
pub live seats = @meeting.seats()
pub live is_sample = @meeting == sample_meeting()
pub live is_unreadable = @saved.is_unreadable
pub live can_undo = @history.can_undo()
pub live can_redo = @history.can_redo()

tested claim notices.losses.all(loss => loss.still_stands(@book))

// The browser's copy just as it's stored, even if it can't be read as a book.
pub fn stored_text() -> Text? { Storage.get(:unsent, book_key) }

// What this tab hadn't heard of. With `unreadable`, the warning of that has only now come up.
pub type Missed = nothing | change | unreadable

// Reads the book again, since a tab that was frozen in the background hears of no changes.
pub fn catch_up() -> ignorable Missed {
  (drawn, was_unreadable) = (copy @book, @is_unreadable)
  @saved.read_again()
  @replacements.read_again()
  if @is_unreadable and not was_unreadable { return :unreadable }
  if @book == drawn and @is_unreadable == was_unreadable { :nothing } else { :change }
}

// Catches up, and returns whether a press on the book that was `seen` may go ahead. If not, it says
// why. In any other book, the press could reach a different pin or item.
pub fn catch_up_for_press(seen: Book) -> Bool {
  if @book == seen and catch_up() == :nothing { return true }
  toasts.show("Another tab has changed the book. Look at it, and try again.", kind: :warning)
  false
}

// Once another tab has changed the book, Undo would erase that tab's work.
fn follow_other_tab() {
  @history.clear()
  notices.follow(@book)
}

// Makes a change as one step of Undo, and returns the book as it was. If `make_change` fails,
// nothing is saved.
pub fn change<E>(make_change: fn(edit Book) fails E) -> ignorable Book {
  catch_up()
  before = copy @book
  var changed = copy before
  make_change(edit changed)
  save_change(before, changed)
  before
}

// The claims in app.stet say how these two books may differ.
fn save_change(before: Book, changed: Book) {
  if changed != before { @history.record(before) }
  save(changed)
}

pub fn step_back() {
  catch_up()
  var shown = copy @book
  if @history.undo(edit shown) { save(shown) }
}

pub fn step_forward() {
  catch_up()
  var shown = copy @book
  if @history.redo(edit shown) { save(shown) }
}

// Puts another book in this one's place, as one step of Undo. It's made from the latest book.
pub fn replace_book(make_other: fn(Book) -> Book) {
  catch_up()
  other = make_other(@book)
  if other != @book { @history.record(@book) }
  save(other, is_replacement: true)
}

fn save(changed: Book, is_replacement: Bool = false) {
  @saved.set(changed)
  notices.follow(@book)
  if is_replacement {
    notices.clear_losses()
    @replacements.set(@replacements.value + 1)
  }
}
