// The notices of pins that have come out, and of sent items that have left their checkers.
import widgets/toasts
import ../desk
import ../notices
import ../rules/wording

pub view Losses() {
  for loss in notices.losses key (loss.item, loss.what) {
    <Notice text={wording.notice_of(loss, desk.entries)} on.dismiss={notices.dismiss_loss(loss)}/>
  }
}

// A toast that lasts as long as this view. Only one that has a button can be taken back.
view Notice(text: Str, on.dismiss) {
  task show {
    restart on text

    _ = await toasts.show_with_button(text, "OK", kind: :warning, duration: 0s)
    await on.dismiss()
  }
}
