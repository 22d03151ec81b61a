// The notices of pins that have come out.
import widgets/toasts
import ../desk

pub view LostPins() {
  for lost in desk.lost_pins {
    <Notice text={lost.notice(desk.entries)} on.dismiss={desk.dismiss_lost_pin(lost.item)}/>
  }
}

// A toast that lasts as long as this view. Only one that has a button can be taken back.
view Notice(text: Str, on.dismiss) {
  task show {
    restart on text

    _ = await toasts.show_with_button(text, "OK", kind: :warning, duration: 0s)
    await on.dismiss()
  }
}
