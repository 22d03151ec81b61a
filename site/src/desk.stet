// The book that lies open, which is saved in the browser. Other files change it only through here.
import storage
import widgets/toasts
import ./rules/book { Book }
import ./rules/eligibility { Obstacle }
import ./rules/meeting { ItemId, Seat }
import ./rules/sample { sample_meeting }
import ./rules/tally
import ./rules/wording

live saved = storage.slot("minute-book", Book(sample_meeting()))

pub live book = @saved.value
pub live meeting = @book.meeting
pub live entries = @meeting.entries()
pub live seats = @meeting.seats()

pub data Refusal { item: ItemId, name: Text, obstacle: Obstacle }

// The pin that was just refused, until it's dismissed or the book changes.
pub var refusal: Refusal? = none

pub fn dismiss_refusal() { @refusal = none }

// Every change to the book is made on a copy, and then saved by this.
fn change(make_change: fn(edit Book)) {
  @saved.read_again()
  var changed = copy @book
  @refusal = none
  make_change(edit changed)
  @saved.set(changed)
}

pub fn pin(item: ItemId, seat: Seat) {
  var obstacle: Obstacle? = none
  change(it => obstacle = it.pin(item, seat.id))
  @refusal = obstacle.map(found => Refusal { item, name: seat.councillor.name, obstacle: found })
}

pub fn unpin(item: ItemId) { change(it => it.unpin(item)) }

pub fn reshare() {
  before = copy @book
  change(it => it.reshare())
  toasts.show(wording.moved(tally.count_moved(before, @book)))
}
