// The foot of the left-hand page: what's still to be sent or answered.
import ../rules/progress { Progress }
import ../rules/wording

pub view Replies(now: Progress) {
  <section>
    <h2>"Letters and replies"</h2>
    <dl>
      <dt class="caption">"Letters due"</dt>
      <dd class="due">
        if now.letters_due.is_empty() { <i>"None"</i> }
        {now.letters_due.map(seat => copy seat.councillor.name).join(", ")}
      </dd>
      <dt class="caption">"Waiting for"</dt>
      <dd class="awaited">
        if now.awaited.is_empty() { <i>"Nobody"</i> }
        for it in now.awaited key (it.seat.id, it.date) {
          <p>
            "{it.seat.councillor.name} on {wording.listed(it.numbers)}, "
            <small>"sent {wording.short_date(it.date)}"</small>
          </p>
        }
      </dd>
      <dt class="caption">"Queried"</dt>
      <dd class="queried">
        if now.queried.is_empty() { <i>"Nothing"</i> }
        for entry in now.queried { <p>"{entry.number} {entry.item.title}"</p> }
      </dd>
    </dl>
  </section>
}
