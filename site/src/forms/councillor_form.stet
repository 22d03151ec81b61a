import icons { Icon }
import ../desk
import ../rules/meeting { Seat }
import ./corrections
import ./drafts/councillor_draft { SpanDraft, draft_of_councillor }
import ./frame { Frame, try_to_correct }
import ./interests { Interests }
import ./outcome { outcome }

pub view CouncillorForm(seat: Seat, on.close) {
  var entries = copy desk.entries
  var opened = draft_of_councillor(seat.councillor, @entries)
  var draft = copy @opened
  live saving = outcome(on.close: on.close())

  fn save() {
    @saving.close_unless(
      try_to_correct(it => corrections.save_councillor(edit it, seat, @entries, @draft))
    )
  }

  fn remove() {
    @saving.close_unless(try_to_correct(it => corrections.remove_councillor(edit it, seat)))
  }

  <Frame
    title={seat.councillor.name}
    problem={@saving.problem}
    is_changed={@draft != @opened}
    on.save={save()}
    on.close={on.close()}
  >
    <label>"Name" <input value={edit @draft.name}/></label>
    <label>
      <input type="checkbox" checked={edit @draft.is_absent}/>"Absent from the whole meeting"
    </label>
    // These are saved for an absentee too, so a problem may be in one of them.
    if not @draft.is_absent or @saving.problem is not none {
      <div class="side-by-side">
        <label>
          "Arrived late at" <input placeholder="hh:mm" value={edit @draft.arrived.text}/>
        </label>
        <label>"Left early at" <input placeholder="hh:mm" value={edit @draft.left.text}/></label>
      </div>
      <TimesOut spans={edit @draft.stepped_out}/>
      <Interests
        id="withdrew"
        label="Declared an interest, and withdrew"
        entries={@entries}
        items={edit @draft.withdrew_from}
      />
      <Interests
        id="stayed"
        label="Declared an interest, but stayed"
        entries={@entries}
        items={edit @draft.stayed_for}
      />
    }
    view buttons() {
      <button type="button" class="ghost danger" on.click={remove()}>"Remove"</button>
    }
  </Frame>
}

view TimesOut(edit spans: List<SpanDraft>) {
  fn add() {
    @spans.push(SpanDraft {})
    Window.focus("stepped-out-{@spans.size - 1}")
  }

  for at in 0..@spans.size {
    <div class="side-by-side">
      <label>
        "Stepped out at"
        <input id="stepped-out-{at}" placeholder="hh:mm" value={edit @spans[at].from.text}/>
      </label>
      <label>
        "Came back at"
        <input id="came-back-{at}" placeholder="hh:mm" value={edit @spans[at].to.text}/>
      </label>
      <button
        type="button"
        class="ghost icon"
        aria-label="Remove time out {at + 1}"
        on.click={_ = @spans.remove(at)}
      >
        <Icon name={icons.x}/>
      </button>
    </div>
  }
  <div>
    <button type="button" class="link" on.click={add()}>"Add a time out of the room"</button>
  </div>
}
