import icons { Icon }
import unicode
import widgets/combobox
import ../desk
import ../rules/meeting { Entry, Seat }
import ./corrections
import ./drafts { SpanDraft }
import ./frame { Frame, as_options, try_to_correct }
import ./outcome { outcome }

pub view CouncillorForm(seat: Seat, on.close) {
  var entries = copy desk.entries
  var opened = drafts.draft_of_councillor(seat.councillor, @entries)
  var draft = copy @opened
  live saving = outcome(on.close: on.close())

  fn save() {
    @saving.close_unless(
      try_to_correct(it => corrections.save_councillor(edit it, seat, @entries, @draft))
    )
  }

  fn remove() {
    @saving.close_unless(try_to_correct(it => corrections.remove_councillor(edit it, seat)))
  }

  <Frame
    title={seat.councillor.name}
    problem={@saving.problem}
    is_changed={@draft != @opened}
    on.save={save()}
    on.close={on.close()}
  >
    <label>"Name" <input value={edit @draft.name}/></label>
    <label>
      <input type="checkbox" checked={edit @draft.is_absent}/>"Absent from the whole meeting"
    </label>
    // These are saved for an absentee too, so a problem may be in one of them.
    if not @draft.is_absent or @saving.problem is not none {
      <div class="side-by-side">
        <label>
          "Arrived late at" <input placeholder="hh:mm" value={edit @draft.arrived.text}/>
        </label>
        <label>"Left early at" <input placeholder="hh:mm" value={edit @draft.left.text}/></label>
      </div>
      <TimesOut spans={edit @draft.stepped_out}/>
      <Interests
        id="withdrew"
        label="Declared an interest, and withdrew"
        entries={@entries}
        items={edit @draft.withdrew_from}
      />
      <Interests
        id="stayed"
        label="Declared an interest, but stayed"
        entries={@entries}
        items={edit @draft.stayed_for}
      />
    }
    view buttons() {
      <button type="button" class="ghost danger" on.click={remove()}>"Remove"</button>
    }
  </Frame>
}

view TimesOut(edit spans: List<SpanDraft>) {
  fn add() {
    @spans.push(SpanDraft {})
    Window.focus("stepped-out-{@spans.size - 1}")
  }

  for at in 0..@spans.size {
    <div class="side-by-side">
      <label>
        "Stepped out at"
        <input id="stepped-out-{at}" placeholder="hh:mm" value={edit @spans[at].from.text}/>
      </label>
      <label>
        "Came back at"
        <input id="came-back-{at}" placeholder="hh:mm" value={edit @spans[at].to.text}/>
      </label>
      <button
        type="button"
        class="ghost icon"
        aria-label="Remove time out {at + 1}"
        on.click={_ = @spans.remove(at)}
      >
        <Icon name={icons.x}/>
      </button>
    </div>
  }
  <div>
    <button type="button" class="link" on.click={add()}>"Add a time out of the room"</button>
  </div>
}

// Text that's typed and never picked becomes a chip too, which saving has to match to an item or
// refuse. Otherwise an interest could be dropped without the clerk noticing.
view Interests(id: HtmlName, label: Str, entries: [Entry], edit items: List<Text>) {
  var search = ""

  <div class="labelled">
    <label for={id}>{label}</label>
    <combobox.MultiSelect
      id={id}
      allows_custom={true}
      chosen={as_options(@items)}
      options={rows_for(unicode.trim(@search), entries)}
      placeholder="A minute’s number or title"
      on.search={@search = value}
      on.change={@items = chips_of(value)}
    />
  </div>
}

const no_minute = combobox.Option { value: "", label: "None of these" }

// Enter picks the list's first row, so that's a minute only if the text names it alone. Otherwise
// it's just what was typed, under a value that no chip has, since a chip hides its own row.
fn rows_for(typed: Str, entries: [Entry]) -> List<combobox.Option> {
  meant = as_options(drafts.items_meant(typed, entries).map(drafts.label_of))
  if typed.is_empty() { return [no_minute] + meant }
  if meant.size > 1 { [combobox.Option { value: "", label: typed }] + meant } else { meant }
}

fn chips_of(chosen: [combobox.Option]) -> List<Text> {
  Set.of(chosen.filter(it => it != no_minute).map(it => copy it.label)).keys()
}
