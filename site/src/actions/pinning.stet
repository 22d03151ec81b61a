// Pinning, unpinning, and sharing out the rest.
import widgets/dialog
import widgets/toasts
import ../desk
import ../notices
import ../rules/book { Book }
import ../rules/eligibility { Obstacle, may_check }
import ../rules/meeting { Entry, ItemId, Seat }
import ../rules/tally
import ../rules/wording

pub fn pin_from_margin(item: ItemId, seat: Seat) {
  if desk.catch_up_for_press(desk.book) { pin(item, seat) }
}

// A ribbon is easily touched by mistake, so this asks before it takes an item that has gone out.
pub action pin_by_ribbon(entry: Entry, seat: Seat) {
  skip if running

  seen = copy desk.book
  if not desk.catch_up_for_press(seen) { return }
  if seen.post.sent.get(entry.id) is some(sending)
      and sending.to != seat.id
      and may_check(seen.meeting, seat.id, entry.id)
      and not await dialog.confirm(
        "Take minute {entry.number} from {seen.meeting.councillors[sending.to].name}?",
        detail: "It’s {sending.stage.label}. Pinning it to {seat.councillor.name} makes it Not sent.",
        accept: "Pin it",
        is_destructive: true,
      ) {
    return
  }

  finish_ribbon_pin(seen, entry.id, seat)
}

// Any answer was about the book that was `seen`, which another tab may have changed meanwhile.
fn finish_ribbon_pin(seen: Book, item: ItemId, seat: Seat) {
  if desk.catch_up_for_press(seen) { pin(item, seat) }
}

fn pin(item: ItemId, seat: Seat) {
  var obstacle: Obstacle? = none
  desk.change(it => obstacle = it.pin(item, seat.id))
  if obstacle is some(found) { notices.show_refusal(item, seat.councillor.name, found) }
}

pub fn unpin(item: ItemId) {
  if desk.catch_up_for_press(desk.book) { desk.change(it => it.unpin(item)) }
}

pub fn reshare() {
  before = desk.change(it => it.reshare())
  toasts.show(wording.moved(tally.moved(before, desk.book).size))
}
