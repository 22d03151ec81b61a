import widgets/dialog
import widgets/shortcuts
import widgets/toasts
import widgets/tooltips
import ./desk
import ./forms/corrections
import ./forms/forms { OpenForm }
import ./rules/meeting { Meeting }
import ./views/minutes { Minutes }
import ./views/register { Register }
import ./views/toolbar { Toolbar }

// Nothing amends or removes a record without first asking whether another tab has changed it.
claim never uses Meeting.amend_item except [corrections.save_item]
claim never uses Meeting.remove_item except [corrections.remove_item]
claim never uses Meeting.amend_councillor except [corrections.save_councillor]
claim never uses Meeting.remove_councillor except [corrections.remove_councillor]

type Shortcut = undo | redo

const commands = [
  shortcuts.Command { id: Shortcut.undo, label: "Undo", keys: "mod+z" },
  shortcuts.Command { id: Shortcut.redo, label: "Redo", keys: "mod+shift+z" },
]

view Page() {
  var listener = shortcuts.Listener()

  fn press(key: KeyEvent) {
    match @listener.press(key, commands) {
      some(:undo) => desk.step_back()
      some(:redo) => desk.step_forward()
      none => {}
    }
  }

  <div class="desk light" on.keydown={press(event)}>
    <header>
      <hgroup>
        <h1>"Who Was in the Room"</h1>
        <p>"Each draft minute goes to one councillor who heard all of it."</p>
      </hgroup>
      <Toolbar/>
    </header>
    if desk.is_unreadable {
      <p class="alert warning" role="alert">
        "The meeting that was saved here can’t be read, so this is the sample."
      </p>
    }
    <main class="book">
      <section class="leaf left" aria-label="Councillors"><Register/></section>
      <section class="leaf right" aria-label="Minutes"><Minutes/></section>
    </main>
    <OpenForm/>
    <dialog.ConfirmDialog/>
    <toasts.ToastList/>
    <tooltips.Tooltips/>
  </div>
}
