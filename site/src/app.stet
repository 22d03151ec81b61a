import browser
import widgets/dialog
import widgets/shortcuts
import widgets/toasts
import widgets/tooltips
import ./actions/pinning
import ./actions/replacing
import ./desk
import ./forms/corrections
import ./forms/forms { OpenForm }
import ./notices
import ./rules/book { Book }
import ./rules/covering_note
import ./rules/eligibility { may_check }
import ./rules/enquiry
import ./rules/letter { Letter }
import ./rules/meeting { CouncillorId, ItemId, Meeting }
import ./rules/sample
import ./views/losses { Losses }
import ./views/margin
import ./views/messages { OpenMessage }
import ./views/minutes { Minutes }
import ./views/register { Register }
import ./views/ribbons
import ./views/toolbar { Toolbar }
import ./views/unreadable { Unreadable }

// Whichever button makes a change, a pin goes in only by being asked for and accepted. It comes out
// only if its item is unpinned or pinned to someone else, or the record now rules it out.
claim before desk.save_change(before, after) {
  every id: ItemId {
    every who: CouncillorId {
      match (before.checkers.get(id) == :pinned(who), after.checkers.get(id) == :pinned(who)) {
        (false, true) => Book.pin(_, id, who) returned none
        (true, false) => Book.unpin(_, id) called
          or Book.pin(_, id, _) returned none
          or not may_check(after.meeting, who, id)
        else => true
      }
    }
  }
}

// An item that has gone out stays with its checker, unless it's pinned or the record rules them
// out.
claim before desk.save_change(before, after) {
  every id, sending in before.post.sent {
    after.checkers.get(id)?.who() == sending.to
      or Book.pin(_, id, _) returned none
      or not may_check(after.meeting, sending.to, id)
  }
}

// An item becomes Agreed only by its agreement being recorded.
claim before desk.save_change(before, after) {
  every id, sending in after.post.sent {
    sending.stage != :agreed
      or before.post.sent.get(id) == sending
      or Book.record_reply(_, id, :agreed) returned _
  }
}

// Only its checker's own letter can mark a Changed item as sent, since nothing else shows them the
// change.
claim before desk.save_change(before, after) {
  every id, was in before.post.sent {
    was.stage != :changed or after.post.stage(id) is :changed | :not_sent or any seen: Letter {
      seen.to == was.to and letter.mark_sent(_, seen, _) returned true
    }
  }
}

// Every such change goes through `change`, which takes `before` from the open book.
claim never uses desk.save_change except [desk.change]

// Only a correction from a form changes the record of the meeting.
claim before desk.save_change(before, after) {
  identical(after.meeting, before.meeting) or Book.revise called
}

claim never uses Book.revise except [OpenForm]

// No form is saved without first asking whether it's still the same meeting.
claim before Book.revise(_, _) { corrections.check_heading returned _ }

// Only the margins and the ribbons pin or unpin.
claim never uses Book.pin except [margin.Margin, ribbons.BesideItem]
claim never uses Book.unpin except [margin.Margin, ribbons.BesideItem]

// Only the margins pin an item away from the checker that it has gone out to without asking first.
claim never uses Book.pin except [margin.Margin, pinning.finish_ribbon_pin]

claim before pinning.finish_ribbon_pin(seen, id, seat) {
  if seen.post.sent.get(id) is some(sending)
      and sending.to != seat.id
      and may_check(seen.meeting, seat.id, id) {
    dialog.confirm returned true
  }
}

// The only other ways to save are Undo, Redo and replacing the whole book, which are the toolbar's.
claim never uses Storage.set except [desk.save]

claim never uses desk.save except [
  desk.save_change,
  desk.step_back,
  desk.step_forward,
  desk.replace_book,
]

claim never uses desk.step_back except [Toolbar, obey]
claim never uses desk.step_forward except [Toolbar, obey]
claim never uses desk.replace_book except [Toolbar]

// The clerk's own work is replaced only if she agrees.
claim before desk.replace_book(_) {
  replacing.is_the_clerks_work returned false or dialog.confirm returned true
}

// Nothing is saved, sent out or carried on to the next meeting without first taking in what other
// tabs have saved.
claim before desk.save(_, _) { desk.catch_up called }
claim before Files.download(_) { desk.catch_up called }
claim before Clipboard.write(_) { desk.catch_up called }
claim before Window.print() { desk.catch_up called }
claim before Meeting.following(_) { desk.catch_up called }

// Nothing amends, splits or removes a record without first asking if another tab has changed it.
claim never uses Meeting.amend_item except [corrections.save_item]
claim never uses Meeting.split_item except [corrections.split_item]
claim never uses Meeting.remove_item except [corrections.remove_item]
claim never uses Meeting.amend_councillor except [corrections.save_councillor]
claim never uses Meeting.remove_councillor except [corrections.remove_councillor]

// Nor does anything mark or reply without asking that.
claim never uses Book.mark_sent except [letter.mark_sent, covering_note.mark_sent]
claim never uses Book.record_reply except [enquiry.record_reply]
claim never uses Book.take_back_reply except [enquiry.take_back_reply]

// Nor can a typed time reach a new record without the checks in corrections.stet.
claim never uses Meeting.add_item except [corrections.add_item, sample.sample_meeting]

type Shortcut = undo | redo

const commands = [
  shortcuts.Command { id: Shortcut.undo, label: "Undo", keys: "mod+z" },
  shortcuts.Command { id: Shortcut.redo, label: "Redo", keys: "mod+shift+z" },
]

fn obey(shortcut: Shortcut?) {
  match shortcut {
    some(:undo) => desk.step_back()
    some(:redo) => desk.step_forward()
    none => {}
  }
}

view Page() {
  var listener = shortcuts.Listener()

  <div
    class="desk light"
    class.has-notices={not notices.losses.is_empty()}
    on.keydown={obey(@listener.press(event, commands))}
  >
    <header>
      <hgroup>
        <h1>"Who Was in the Room"</h1>
        <p>"Each draft minute goes to one councillor who heard all of it."</p>
      </hgroup>
      <Toolbar/>
    </header>
    // This is above the book so that it closes before the book is redrawn, which is quicker.
    <OpenMessage/>
    if desk.is_unreadable { <Unreadable/> }
    <main class="book">
      <section class="leaf left" aria-label="Councillors"><Register/></section>
      <section class="leaf right" aria-label="Minutes"><Minutes/></section>
    </main>
    <OpenForm/>
    <dialog.ConfirmDialog/>
    <Losses/>
    <toasts.ToastList/>
    <tooltips.Tooltips/>
  </div>
}
