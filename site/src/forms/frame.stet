// What the forms share.
import router
import widgets/combobox
import widgets/dialog
import ../actions/revising
import ../desk
import ../rules/meeting { Heading, Meeting }
import ./corrections
import ./drafts/problem { Problem }
import ./outcome { Reason }

// So as not to lose what has been typed, a click outside does nothing, and Escape asks first.
pub view Frame(
  title: Str,
  problem: Text?,
  is_changed: Bool,
  on.save,
  on.close,
  children: view(),
  buttons: view(),
) {
  task guard_changes {
    run while is_changed

    await router.ask_before_leaving("Leave without saving this form?")
  }

  action escape() {
    skip if running

    question = "Discard what you’ve typed?"
    if not is_changed
        or await dialog.confirm(
          question,
          accept: "Discard",
          decline: "Keep editing",
          is_destructive: true,
        ) {
      await on.close()
    }
  }

  <dialog.AlertDialog class="frame" aria-label={title} on.close={escape()}>
    <form autocomplete="off" on.submit={on.save()}>
      <h2>{title}</h2>
      children()
      <Reason problem={problem}/>
      <footer>
        <div class="other">buttons()</div>
        <button type="button" on.click={on.close()}>"Cancel"</button>
        <button class="primary">"Save"</button>
      </footer>
    </form>
  </dialog.AlertDialog>
}

// Every book uses the same ids, so it's the heading that tells one meeting from another.
var opened_under = Heading {}

pub fn tie_to_this_meeting() { @opened_under = desk.meeting.heading }

// Makes a correction, or returns the problem that stopped it.
pub fn try_to_correct(correct: fn(edit Meeting) fails Problem) -> Text? {
  if desk.catch_up() == :unreadable {
    return "The meeting that was saved here can’t be read. Cancel, and see the warning."
  }

  revising.revise(it => {
    corrections.check_heading(it, @opened_under)
    correct(edit it)
  }) catch problem {
    return problem.text
  }

  none
}

pub fn as_options(labels: [Text]) -> List<combobox.Option> {
  labels.map(label => combobox.Option { value: label, label })
}
