// How a press in a dialog ends: the dialog closes, or it stays open and gives its reason.

pub helper outcome(problem_at_first: Text? = none, on.close) {
  pub var problem = copy problem_at_first

  // Takes what stopped the press, or none if nothing did.
  pub fn close_unless(found: Text?) {
    show(found)
    if found is none { on.close() }
  }

  // This scrolls to the reason, even if it's the same as the last.
  pub fn show(found: Text?) {
    @problem = found
    if found is not none { Window.scroll_into_view("problem") }
  }
}

pub view Reason(problem: Text?) {
  if problem is some(text) { <p class="problem" id="problem" role="alert">{text}</p> }
}
