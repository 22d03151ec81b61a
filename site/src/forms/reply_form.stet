import ../desk
import ../rules/book { Book }
import ../rules/enquiry { Enquiry }
import ../rules/post { Reply, ReplyError }
import ../rules/wording
import ./frame { Frame }
import ./outcome { outcome }

type Answer = agreed | queried
data Draft { answer: Answer? = none, comment: Text = "" }

pub view ReplyForm(seen: Enquiry, on.close) {
  var opened = draft_of(seen)
  var draft = copy @opened
  var can_take_back = desk.book.post.can_take_back(seen.entry.id)
  live saving = outcome(on.close: on.close())

  fn save() {
    reply = match @draft.answer {
      some(:agreed) => Reply.agreed
      some(:queried) => Reply.queried(@draft.comment)
      none => return @saving.show("Choose Agreed or Queried.")
    }

    @saving.close_unless(try_to_change(it => enquiry.record_reply(edit it, seen, reply)))
  }

  fn take_back() {
    @saving.close_unless(try_to_change(it => enquiry.take_back_reply(edit it, seen)))
  }

  <Frame
    title="{seen.name}’s reply"
    problem={@saving.problem}
    is_changed={@draft != @opened}
    on.save={save()}
    on.close={on.close()}
  >
    <p>
      <strong>"{seen.entry.number} {seen.entry.item.title}"</strong>
      <br/>
      <small class="muted">"Sent on {wording.long_date(seen.sending.date)}"</small>
      if seen.sending.former_number(seen.entry.number) is some(number) {
        <br/>
        <small class="sent-as">"Sent as {number}"</small>
      }
    </p>
    <fieldset class="side-by-side" aria-label="Reply">
      <label>
        <input
          type="radio"
          name="answer"
          checked={@draft.answer == :agreed}
          on.change={@draft.answer = :agreed}
        />
        "Agreed"
      </label>
      <label>
        <input
          type="radio"
          name="answer"
          checked={@draft.answer == :queried}
          on.change={@draft.answer = :queried}
        />
        "Queried"
      </label>
    </fieldset>
    if @draft.answer == :queried {
      <label>"Comment" <textarea value={edit @draft.comment}></textarea></label>
    }
    view buttons() {
      if @can_take_back {
        <button type="button" class="ghost danger" on.click={take_back()}>
          "Take the reply back"
        </button>
      }
    }
  </Frame>
}

fn draft_of(seen: Enquiry) -> Draft {
  match (seen.sending.stage, seen.comment) {
    (:agreed, _) => Draft { answer: :agreed }
    (:queried, some(comment)) => Draft { answer: :queried, comment: comment.text }
    else => Draft {}
  }
}

// Returns the problem that stopped it, if any.
fn try_to_change(make_change: fn(edit Book) fails ReplyError) -> Text? {
  _ = desk.change(make_change) catch error { return explain(error) }
  none
}

table explain(error: ReplyError) -> Text {
  :blank_comment => "A query needs a comment."
  :not_asked     => "This item has to be sent before it can take a reply."
  :out_of_date   => "Another tab has changed this item or its reply. Cancel, and look at it again."
}
