// The right-hand page, which has the minutes.
import icons { Icon }
import ../desk
import ../forms/forms
import ../notices
import ../rules/clock
import ../rules/meeting { Entry }
import ../rules/timeline { Row }
import ../rules/wording
import ./margin { Margin, RefusalSlip }
import ./ribbons

pub view Minutes() {
  live rows = timeline.rows(desk.meeting)

  <Title/>
  if not desk.seats.is_empty() and not @rows.is_empty() { <ribbons.Key/> }
  <div class="lines">
    <div class="running-head">
      <div class="line heads">
        <p class="margin caption">"To check"</p>
        <p class="body caption">"Minute"</p>
        <ribbons.Heads/>
      </div>
    </div>
    for row in @rows {
      if row.entry is some(entry) {
        <Minute entry={entry} notes={row.notes}/>
      } else {
        <Pause row={row}/>
      }
    }
    <Close/>
  </div>
}

view Title() {
  live heading = desk.meeting.heading

  <header class="title">
    <p class="caption">
      if desk.is_sample { "An invented meeting to try" } else { "Draft minutes, for checking" }
    </p>
    <h2>
      if @heading.council.is_empty() { "Minute book" } else { {@heading.council} }
    </h2>
    <p class="occasion">{wording.occasion(@heading)}</p>
    <button
      class="ghost icon small amend"
      aria-label="Edit the heading"
      data-tip="Edit the heading"
      on.click={forms.open(:heading)}
    >
      <Icon name={icons.pencil}/>
    </button>
  </header>
}

view Minute(entry: Entry, notes: [Text]) {
  live overlapping = desk.entries
    .filter(other => other.id != entry.id and other.item.span.overlaps(entry.item.span))
    .map(other => "{other.number}")

  <article class="line minute" id="minute-{entry.number}">
    <div class="margin"><Margin entry={entry}/></div>
    <div class="body">
      <h3><span class="minute-number">"{entry.number}"</span>" {entry.item.title}"</h3>
      <button
        class="ghost icon small amend"
        aria-label="Edit minute {entry.number}"
        on.click={forms.open(:item(entry))}
      >
        <Icon name={icons.pencil}/>
      </button>
      <div class="measure">
        <p class="particulars">"{entry.item.span.text()} · {wording.words(entry.item.words)}"</p>
        <button
          class="link errand"
          aria-label="Split in two, minute {entry.number}"
          on.click={forms.open(:split(entry))}
        >
          <Icon name={icons.scissors}/>"Split in two"
        </button>
      </div>
      if not entry.item.summary.is_empty() { <p class="summary">{entry.item.summary}</p> }
      <Notes notes={notes}/>
      if desk.book.post.comments.get(entry.id) is some(comment) {
        <p class="comment"><b>"{comment.name}: "</b>{comment.text}</p>
      }
      if not @overlapping.is_empty() {
        <p class="query">"Its times overlap {wording.minute_numbers(@overlapping)}."</p>
      }
      if notices.refusal is some(refusal) and refusal.item == entry.id {
        <RefusalSlip refusal={refusal}/>
      }
    </div>
    <ribbons.BesideItem entry={entry}/>
  </article>
}

view Pause(row: Row) {
  <div class="line pause">
    <div class="margin"></div>
    <div class="body">
      <p class="particulars">"Between items, {row.span.text()}"</p>
      <Notes notes={row.notes}/>
    </div>
    <ribbons.BesidePause span={row.span}/>
  </div>
}

view Notes(notes: [Text]) {
  if not notes.is_empty() { <p class="notes">{notes.join(" ")}</p> }
}

view Close() {
  live closed_at = desk.meeting.hours()?.to

  <div class="line close">
    <div class="margin"></div>
    <div class="body">
      if @closed_at is some(minute) {
        <p>"The meeting closed at {clock.show(minute)}."</p>
      } else {
        <p>"Nothing is minuted yet. Add each item with its times and its word count."</p>
      }
      <button on.click={forms.open(:item(none))}><Icon name={icons.plus}/>"Add an item"</button>
    </div>
    if @closed_at is some(minute) { <ribbons.Tails last_minute={minute - 1}/> }
  </div>
}
