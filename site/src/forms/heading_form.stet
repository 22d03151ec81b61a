import ../desk
import ../rules/meeting { FirstNumber, Heading }
import ./drafts { tidy }
import ./frame { Frame }

pub view HeadingForm(on.close) {
  var draft = copy desk.meeting.heading
  var first_number: FirstNumber? = desk.meeting.heading.first_number

  fn save() {
    heading = Heading {
      council: tidy(@draft.council),
      title: tidy(@draft.title),
      date: @draft.date,
      first_number: @first_number else 1,
    }

    desk.revise(it => it.heading = heading)
    on.close()
  }

  <Frame title="The heading" problem={none} on.save={save()} on.close={on.close()}>
    <label>"Council" <input value={edit @draft.council}/></label>
    <label>"Meeting" <input value={edit @draft.title}/></label>
    <div class="side-by-side">
      <label>"Date" <input type="date" value={edit @draft.date}/></label>
      <label>"First minute number" <input inputmode="numeric" value={edit @first_number}/></label>
    </div>
  </Frame>
}
