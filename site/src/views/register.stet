// The left-hand page: who came, and how much each has to read.
import fields
import icons { Icon }
import extra/data_table
import ../actions/pinning
import ../desk
import ../forms/forms
import ../rules/meeting { Seat }
import ../rules/progress { progress_of }
import ../rules/tally { share_of }
import ../rules/timeline
import ../rules/wording
import ./ink { ink }
import ./messages
import ./replies { Replies }

// A row of the table. `place` is the councillor's position among the seats.
data Line { place: Int, name: Text, minutes: Text, words: Int }
pub Line is fields.Fields

live lines = desk.seats.map(seat => {
  share = share_of(desk.book, seat.id)
  Line {
    place: seat.place,
    name: seat.councillor.name,
    minutes: share.numbers().join(", "),
    words: share.words,
  }
})

live so_far = progress_of(desk.book)

pub view Register() {
  <div class="register">
    <header>
      <p class="caption">"Attendance and reading"</p>
      <h2>"The councillors"</h2>
      if not desk.seats.is_empty() {
        <p class="agreed" role="status">
          "{@so_far.agreed} of {@so_far.with_a_checker.with_noun("item", "items")} agreed"
        </p>
      }
    </header>
    if not desk.seats.is_empty() and not desk.entries.is_empty() { <Balance/> }
    if desk.seats.is_empty() {
      <p class="aside">
        "Nobody is here yet. Add the councillors, and then press a name to record a late arrival or an interest."
      </p>
    } else {
      <Reading/>
    }
    <button class="small add" on.click={forms.open(:names)}>
      <Icon name={icons.plus}/>"Add councillors"
    </button>
    if not desk.seats.is_empty() { <Replies now={@so_far}/> }
  </div>
}

view Reading() {
  var query = data_table.Query { page_size: 100 }
  live columns = [
    data_table.column("name", "Councillor", cell_class: "wrap"),
    data_table.column("words", "Words to read", cell_class: "wrap"),
  ]
  live table =
    data_table.table(@lines, line => "{line.place}", @columns, @query, on.query: @query = value)

  <data_table.Table
    table={@table}
    label="Reading for each councillor"
    cards={false}
    class="reading"
  >
    view cell(line, field) {
      if desk.seats.get(line.place) is some(seat) {
        if field == "name" { <Person seat={seat}/> } else { <Load seat={seat} line={line}/> }
      }
    }
  </data_table.Table>
  if @table.page_count > 1 { <data_table.Footer table={@table}/> }
}

view Person(seat: Seat) {
  live strays = timeline.stray_times(desk.meeting, seat.councillor)

  <div class="person ink-{ink(seat)}">
    <button
      class="plain name"
      aria-label="Edit {seat.councillor.name}"
      on.click={forms.open(:councillor(seat))}
    >
      {seat.councillor.name}
      <Icon name={icons.pencil}/>
    </button>
    <small class="attendance">{wording.attendance(seat.councillor, desk.entries)}</small>
    if not @strays.is_empty() {
      <p class="query">"Outside the meeting’s hours: {wording.listed(@strays)}"</p>
    }
  </div>
}

view Load(seat: Seat, line: Line) {
  live most = max(1, @lines.map(other => other.words).max() else 0)
  live is_due = @so_far.letters_due.any(other => other.id == seat.id)

  <div class="load ink-{ink(seat)}">
    <small class="numbers">{line.minutes}</small>
    <span class="words">{line.words.with_commas()}</span>
    <meter aria-label="Reading for {line.name}" max={@most} value={line.words}></meter>
    <button
      class="link errand letter"
      class.due={@is_due}
      aria-label="Letter to {line.name}"
      on.click={messages.open(:letter(seat.id))}
    >
      <Icon name={icons.mail}/>
      if @is_due { "Letter due" } else { "Letter" }
    </button>
  </div>
}

view Balance() {
  live unchecked = share_of(desk.book, none).numbers()
  live has_pins = tally.count_pins(desk.book) > 0

  <div class="balance" class.awaiting={not desk.book.is_settled()}>
    <p class="verdict" role="status">{wording.verdict(desk.book)}</p>
    <button class="reshare" class.primary={not desk.book.is_settled()} on.click={pinning.reshare()}>
      <Icon name={icons.scale}/>
      if @has_pins { "Share out the rest" } else { "Share out again" }
    </button>
    if not @unchecked.is_empty() {
      <p class="unchecked">"Nobody is eligible to check {wording.minute_numbers(@unchecked)}."</p>
    }
  </div>
}
