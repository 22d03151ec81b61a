import ../desk
import ../rules/meeting { FirstNumber, Heading }
import ../rules/names { tidy }
import ./corrections
import ./frame { Frame, try_to_correct }
import ./outcome { outcome }

pub view HeadingForm(on.close) {
  var opened = copy desk.meeting.heading
  var draft = copy @opened
  var first_number: FirstNumber? = @opened.first_number
  live saving = outcome(on.close: on.close())

  fn save() {
    heading = Heading {
      council: tidy(@draft.council),
      title: tidy(@draft.title),
      date: @draft.date,
      first_number: @first_number else 1,
    }

    @saving.close_unless(try_to_correct(it => corrections.save_heading(edit it, @opened, heading)))
  }

  <Frame
    title="The heading"
    problem={@saving.problem}
    is_changed={@draft != @opened or @first_number != @opened.first_number}
    on.save={save()}
    on.close={on.close()}
  >
    <label>"Council" <input value={edit @draft.council}/></label>
    <label>"Meeting" <input value={edit @draft.title}/></label>
    <div class="side-by-side">
      <label>"Date" <input type="date" value={edit @draft.date}/></label>
      <label>"First minute number" <input inputmode="numeric" value={edit @first_number}/></label>
    </div>
  </Frame>
}
