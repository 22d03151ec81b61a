import icons { Icon }
import text_search
import widgets/combobox
import ../desk
import ../rules/meeting { Seat }
import ./drafts { SpanDraft }
import ./frame { Frame, as_options }

pub view CouncillorForm(seat: Seat, on.close) {
  var draft = drafts.draft_of_councillor(seat.councillor, desk.entries)
  var problem: Text? = none

  fn save() {
    // Saving over a newer record could erase an interest or an absence.
    if desk.meeting.councillors.get(seat.id) is some(latest) and latest != seat.councillor {
      @problem = "Another tab has changed this councillor. Cancel, and open them again."
      return
    }

    others =
      desk.seats.filter(other => other.id != seat.id).map(other => copy other.councillor.name)
    councillor = @draft.to_councillor(others, desk.entries) catch found {
      @problem = found.text
      return
    }

    desk.revise(it => it.amend_councillor(seat.id, councillor))
    on.close()
  }

  fn remove() {
    desk.revise(it => it.remove_councillor(seat.id))
    on.close()
  }

  <Frame title={seat.councillor.name} problem={@problem} on.save={save()} on.close={on.close()}>
    <label>"Name" <input value={edit @draft.name}/></label>
    <label>
      <input type="checkbox" checked={edit @draft.is_absent}/>"Absent from the whole meeting"
    </label>
    // These are saved for an absentee too, so a problem may be in one of them.
    if not @draft.is_absent or @problem is not none {
      <div class="side-by-side">
        <label>"Arrived late at" <input placeholder="hh:mm" value={edit @draft.arrived}/></label>
        <label>"Left early at" <input placeholder="hh:mm" value={edit @draft.left}/></label>
      </div>
      <TimesOut spans={edit @draft.stepped_out}/>
      <Interests
        id="withdrew"
        label="Declared an interest, and withdrew"
        items={edit @draft.withdrew_from}
      />
      <Interests
        id="stayed"
        label="Declared an interest, but stayed"
        items={edit @draft.stayed_for}
      />
    }
    view buttons() {
      <button type="button" class="ghost danger" on.click={remove()}>"Remove"</button>
    }
  </Frame>
}

view TimesOut(edit spans: List<SpanDraft>) {
  fn add() {
    @spans.push(SpanDraft {})
    Window.focus("stepped-out-{@spans.size - 1}")
  }

  for at in 0..@spans.size {
    <div class="side-by-side">
      <label>
        "Stepped out at"
        <input id="stepped-out-{at}" placeholder="hh:mm" value={edit @spans[at].from}/>
      </label>
      <label>
        "Came back at" <input id="came-back-{at}" placeholder="hh:mm" value={edit @spans[at].to}/>
      </label>
      <button
        type="button"
        class="ghost icon"
        aria-label="Remove time out {at + 1}"
        on.click={_ = @spans.remove(at)}
      >
        <Icon name={icons.x}/>
      </button>
    </div>
  }
  <div>
    <button type="button" class="link" on.click={add()}>"Add a time out of the room"</button>
  </div>
}

// Text that's typed and never picked becomes a chip too, which saving has to match to an item or
// refuse. Otherwise an interest could be dropped without the clerk noticing.
view Interests(id: HtmlName, label: Str, edit items: List<Text>) {
  var search = ""
  live offered = desk.entries.map(drafts.label_of).filter(it => text_search.contains(it, @search))

  <div class="labelled">
    <label for={id}>{label}</label>
    <combobox.MultiSelect
      id={id}
      allows_custom={true}
      chosen={as_options(@items)}
      options={as_options(@offered)}
      placeholder="A minute’s number or title"
      on.search={@search = value}
      on.change={@items = value.map(option => copy option.value)}
    />
  </div>
}
