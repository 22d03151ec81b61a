import ../desk
import ../rules/meeting { FirstNumber, Heading }
import ./corrections
import ./drafts { tidy }
import ./frame { Frame, attempt }

pub view HeadingForm(on.close) {
  var opened = copy desk.meeting.heading
  var draft = copy @opened
  var first_number: FirstNumber? = @opened.first_number
  var problem: Text? = none

  fn save() {
    heading = Heading {
      council: tidy(@draft.council),
      title: tidy(@draft.title),
      date: @draft.date,
      first_number: @first_number else 1,
    }

    @problem = attempt(it => corrections.save_heading(edit it, @opened, heading))
    if @problem is none { on.close() }
  }

  <Frame
    title="The heading"
    problem={@problem}
    is_changed={@draft != @opened or @first_number != @opened.first_number}
    on.save={save()}
    on.close={on.close()}
  >
    <label>"Council" <input value={edit @draft.council}/></label>
    <label>"Meeting" <input value={edit @draft.title}/></label>
    <div class="side-by-side">
      <label>"Date" <input type="date" value={edit @draft.date}/></label>
      <label>"First minute number" <input inputmode="numeric" value={edit @first_number}/></label>
    </div>
  </Frame>
}
