// The right-hand page, which has the minutes.
import ../desk
import ../rules/meeting { Entry }
import ../rules/wording
import ./margin { Margin }

pub view Minutes() {
  <Title/>
  <div class="line heads">
    <p class="margin caption">"To check"</p>
    <p class="body caption">"Minute"</p>
  </div>
  for entry in desk.entries { <Minute entry={entry}/> }
}

view Title() {
  live heading = desk.meeting.heading

  <header class="title">
    <p class="caption">"Draft minutes, for checking"</p>
    <h2>
      if @heading.council.is_empty() { "Minute book" } else { {@heading.council} }
    </h2>
    <p class="occasion">{wording.occasion(@heading)}</p>
  </header>
}

view Minute(entry: Entry) {
  <article class="line minute" id="minute-{entry.number}">
    <div class="margin"><Margin entry={entry}/></div>
    <div class="body">
      <h3><span class="minute-number">"{entry.number}"</span>" {entry.item.title}"</h3>
      <p class="particulars">"{entry.item.span.text()} · {wording.words(entry.item.words)}"</p>
      if not entry.item.summary.is_empty() { <p class="summary">{entry.item.summary}</p> }
    </div>
  </article>
}
