// Correcting the record of the meeting, as the forms do.
import widgets/toasts
import ../desk
import ../notices
import ../rules/loss
import ../rules/meeting { Meeting }
import ../rules/tally
import ../rules/wording

// Corrects the record, and says what that did to the sharing. If `correct` fails, nothing is saved.
pub fn revise<E>(correct: fn(edit Meeting) fails E) {
  before = desk.change(it => {
    var corrected = copy it.meeting
    correct(edit corrected)
    it.revise(corrected)
  })

  notices.show_losses(loss.losses(before, desk.book))

  // An item that had gone out has a notice of its own, which Undo takes away.
  moved = tally.moved(before, desk.book)
  if moved.any(id => not before.post.sent.has(id)) { toasts.show(wording.moved(moved.size)) }
}
