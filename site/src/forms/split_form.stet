import ../desk
import ../rules/meeting { Entry }
import ../rules/wording
import ./corrections
import ./drafts/split_draft { SplitDraft, why_too_short }
import ./frame { Frame, try_to_correct }
import ./outcome { outcome }

pub view SplitForm(entry: Entry, on.close) {
  var opened = SplitDraft { first_summary: entry.item.summary }
  var draft = copy @opened
  live saving = outcome(problem_at_first: why_too_short(entry.item), on.close: on.close())
  live interested = desk.seats
    .filter(seat => seat.councillor.has_interest_in(entry.id))
    .map(seat => copy seat.councillor.name)

  fn save() {
    @saving.close_unless(try_to_correct(it => corrections.split_item(edit it, entry, @draft)))
  }

  <Frame
    title="Split minute {entry.number} in two"
    problem={@saving.problem}
    is_changed={@draft != @opened}
    on.save={save()}
    on.close={on.close()}
  >
    <p>
      <strong>{entry.item.title}</strong>
      <br/>
      <small class="muted">"{entry.item.span.text()} · {wording.words(entry.item.words)}"</small>
    </p>
    <div class="side-by-side">
      <label>
        "Second part began" <input autofocus placeholder="hh:mm" value={edit @draft.at.text}/>
      </label>
      <label>"Words in it" <input inputmode="numeric" value={edit @draft.words}/></label>
    </div>
    <label>"Its title" <input value={edit @draft.title}/></label>
    <label>
      "Wording of the first part" <textarea value={edit @draft.first_summary}></textarea>
    </label>
    <label>
      "Wording of the second part" <textarea value={edit @draft.second_summary}></textarea>
    </label>
    if not @interested.is_empty() {
      <p class="interested muted">
        "{wording.listed(@interested)} declared an interest, which will stand for both parts."
      </p>
    }
    view buttons() {}
  </Frame>
}
