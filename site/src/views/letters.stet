// The letter that's open.
import widgets/toasts
import ../actions/marking
import ../desk
import ../forms/frame { refuse }
import ../rules/letter { letter_to }
import ../rules/meeting { CouncillorId }
import ./message { Message }

var chosen: CouncillorId? = none

pub fn open(who: CouncillorId) {
  desk.catch_up()
  @chosen = who
}

pub view OpenLetter() {
  if @chosen is some(who) {
    <LetterTo key={who} who={who} on.close={@chosen = none}/>
  }
}

view LetterTo(who: CouncillorId, on.close) {
  live latest = letter_to(desk.book, who)
  live has_something = @latest is some(it) and not it.is_empty()

  // What she opened or last copied, which is what she has sent.
  var seen = letter_to(desk.book, who)
  var problem: Text? = none

  fn copy_out() {
    desk.catch_up()
    (@seen, @problem) = (@latest, none)
    if @seen is some(it) { message.copy_out("letter", it.text()) }
  }

  fn mark() {
    @problem = marking.mark_letter_sent(copy @seen).map(why => refuse(why))
    @seen = @latest
    if @problem is not none { return }
    toasts.show("The letter is marked as sent.", kind: :success)
    on.close()
  }

  <Message
    title={if @latest is some(it) { "Letter to {it.name}" } else { "Letter" }}
    text={@latest.map(it => it.text()) else "Another tab has removed this councillor."}
    problem={@problem}
    can_copy={@has_something}
    on.copy_out={copy_out()}
    on.close={on.close()}
  >
    <button disabled={not @has_something} on.click={mark()}>"Mark as sent"</button>
  </Message>
}
