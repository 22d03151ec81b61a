import ../desk
import ../rules/meeting { Entry }
import ../rules/wording
import ./corrections
import ./drafts/item_draft { ItemDraft, draft_of_item }
import ./drafts/time_draft { draft_of_time }
import ./frame { Frame, try_to_correct }
import ./outcome { outcome }

// With no entry, this adds an item.
pub view ItemForm(entry: Entry?, on.close) {
  var opened = if entry is some(found) { draft_of_item(found.item) } else { next_draft() }
  var draft = copy @opened
  live saving = outcome(on.close: on.close())
  live title = if entry is some(found) { "Minute {found.number}" } else { "A new item" }
  live counted = @draft.summary.words().list().size

  fn try_to_save() -> Text? {
    try_to_correct(it => if entry is some(found) {
      corrections.save_item(edit it, found, @draft)
    } else {
      corrections.add_item(edit it, @draft)
    })
  }

  fn save_and_go_on() {
    @saving.show(try_to_save())
    if @saving.problem is not none { return }
    @opened = next_draft()
    @draft = @opened
    Window.focus("item-title")
  }

  fn remove(found: Entry) {
    @saving.close_unless(try_to_correct(it => corrections.remove_item(edit it, found)))
  }

  <Frame
    title={@title}
    problem={@saving.problem}
    is_changed={@draft != @opened}
    on.save={@saving.close_unless(try_to_save())}
    on.close={on.close()}
  >
    <label>"Title" <input id="item-title" autofocus value={edit @draft.title}/></label>
    <div class="side-by-side">
      <label>"Began" <input placeholder="hh:mm" value={edit @draft.from.text}/></label>
      <label>"Ended" <input placeholder="hh:mm" value={edit @draft.to.text}/></label>
      <label>"Words" <input inputmode="numeric" value={edit @draft.words}/></label>
    </div>
    <label>
      "Summary or full wording (optional)"
      <textarea value={edit @draft.summary}></textarea>
    </label>
    if @counted > 0 {
      <div>
        <button type="button" class="link" on.click={@draft.words = "{@counted}"}>
          "Use its length, {wording.words(@counted)}"
        </button>
      </div>
    }
    view buttons() {
      if entry is some(found) {
        <button type="button" class="ghost danger" on.click={remove(found)}>"Remove"</button>
      } else {
        <button type="button" on.click={save_and_go_on()}>"Save and add another"</button>
      }
    }
  </Frame>
}

// A new item most likely began as the last one ended.
fn next_draft() -> ItemDraft { ItemDraft { from: draft_of_time(desk.meeting.hours()?.to) } }
