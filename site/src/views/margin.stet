// The checker's name, in the margin beside an item, and the item's stage. The name opens a menu for
// pinning the item.
import icons { Icon }
import widgets/menus
import ../actions/pinning
import ../desk
import ../forms/forms
import ../notices
import ../rules/eligibility { obstacle }
import ../rules/enquiry { enquiry_about }
import ../rules/meeting { Entry, Seat }
import ../rules/wording
import ./ink { ink }

pub view Margin(entry: Entry) {
  live checker = desk.book.checkers.get(entry.id) else :nobody
  live holder = desk.seats.first_where(seat => @checker.who() == seat.id)

  <menus.Menu class="plain chooser" popup_label="Pin minute {entry.number} to">
    view label() {
      <span class="sr-only">"Checker of minute {entry.number}: "</span>
      if @holder is some(seat) {
        <span class="checker signature ink-{ink(seat)}" key={seat.id}>{seat.councillor.name}</span>
      } else {
        <span class="checker stamp">"Nobody eligible"</span>
      }
      if @checker is :pinned(_) {
        <span class="pin caption"><Icon name={icons.pin}/>"Pinned"</span>
      }
    }
    <p class="caption" aria-hidden="true">"Pin minute {entry.number} to"</p>
    for seat in desk.seats {
      <Choice entry={entry} seat={seat} is_pinned={@checker == :pinned(seat.id)}/>
    }
    if desk.seats.is_empty() { <p>"There are no councillors yet."</p> }
    if @checker is :pinned(_) {
      <menus.MenuItem on.click={pinning.unpin(entry.id)}>
        <Icon name={icons.pin_off}/>"Take the pin out"
      </menus.MenuItem>
    }
  </menus.Menu>
  if @holder is not none { <Standing entry={entry}/> }
}

view Standing(entry: Entry) {
  live stage = desk.book.post.stage(entry.id)

  fn open_reply() {
    if enquiry_about(desk.book, entry.id) is some(seen) { forms.open(:reply(seen)) }
  }

  <div class="standing">
    <span class="stage caption stage-{@stage.name}">{@stage.label}</span>
    if desk.book.post.sent.get(entry.id) is some(sending) {
      <small class="sent-on">
        if @stage != :sent { "sent " }
        {wording.short_date(sending.date)}
      </small>
      if sending.former_number(entry.number) is some(number) {
        <small class="sent-as">"Sent as {number}"</small>
      }
    }
    if @stage.takes_a_reply() {
      <button
        class="link errand"
        aria-label="Record reply to minute {entry.number}"
        on.click={open_reply()}
      >
        <Icon name={icons.reply}/>"Record reply"
      </button>
    }
  </div>
}

// Someone who's barred can still be picked, so that the refusal is given in full.
view Choice(entry: Entry, seat: Seat, is_pinned: Bool) {
  live barred_by = obstacle(desk.meeting, seat.id, entry.id)

  <menus.RadioItem checked={is_pinned} on.click={pinning.pin_from_margin(entry.id, seat)}>
    <span class="choice ink-{ink(seat)}" class.barred={@barred_by is not none}>
      <b>{seat.councillor.name}</b>
      <small>
        if @barred_by is some(found) { {wording.reason(found)} } else { "heard it all" }
      </small>
    </span>
  </menus.RadioItem>
}

// It lies over the item, so that the ribbons don't shift under the pointer.
pub view RefusalSlip(refusal: notices.Refusal) {
  task bring_into_sight {
    restart on refusal

    Window.scroll_into_view("refusal")
  }

  <div class="refusal" id="refusal">
    <p role="alert">
      <strong>"Not pinned."</strong>" {refusal.name} {wording.reason(refusal.obstacle)}."
    </p>
    <button
      class="ghost icon small"
      aria-label="Dismiss the refusal"
      on.click={notices.dismiss_refusal()}
    >
      <Icon name={icons.x}/>
    </button>
  </div>
}
