// What the forms share.
import widgets/combobox
import widgets/dialog
import ../desk
import ../rules/meeting { Heading, Meeting }
import ./corrections
import ./drafts { Problem }

// A stray click outside doesn't close it, since that would lose what has been typed.
pub view Frame(title: Str, problem: Text?, on.save, on.close, children: view(), buttons: view()) {
  <dialog.AlertDialog class="frame" aria-label={title} on.close={on.close()}>
    <form autocomplete="off" on.submit={on.save()}>
      <h2>{title}</h2>
      children()
      if problem is some(text) { <p class="problem" role="alert">{text}</p> }
      <footer>
        <div class="other">buttons()</div>
        <button type="button" on.click={on.close()}>"Cancel"</button>
        <button class="primary">"Save"</button>
      </footer>
    </form>
  </dialog.AlertDialog>
}

// Every book uses the same ids, so it's the heading that tells one meeting from another.
var opened_under = Heading {}

pub fn tie_to_this_meeting() { @opened_under = desk.meeting.heading }

// Makes a correction, or returns the problem that stopped it.
pub fn attempt(correct: fn(edit Meeting) fails Problem) -> Text? {
  desk.revise(it => {
    corrections.check_heading(it, @opened_under)
    correct(edit it)
  }) catch problem { return problem.text }
  none
}

pub fn as_options(labels: [Text]) -> List<combobox.Option> {
  labels.map(label => combobox.Option { value: label, label })
}
