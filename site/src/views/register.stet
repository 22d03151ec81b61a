// The left-hand page: who came, and how much each has to read.
import fields
import icons { Icon }
import extra/data_table
import ../desk
import ../rules/tally { share_of }
import ../rules/wording
import ./ink { ink }

data Line { id: Int, ink: Int, name: Text, attendance: Text, minutes: Text, words: Int }
pub Line is fields.Fields

live lines = desk.seats.map(seat => {
  share = share_of(desk.book, seat.id)
  Line {
    id: Int(seat.id),
    ink: ink(seat),
    name: seat.councillor.name,
    attendance: wording.attendance(seat.councillor, desk.entries),
    minutes: share.numbers().join(", "),
    words: share.words,
  }
})

pub view Register() {
  <div class="register">
    <header>
      <p class="caption">"Attendance and reading"</p>
      <h2>"The councillors"</h2>
    </header>
    if not desk.seats.is_empty() { <Reading/> }
    if not desk.seats.is_empty() and not desk.entries.is_empty() { <Balance/> }
  </div>
}

view Reading() {
  live columns = [
    data_table.column("name", "Councillor", cell_class: "wrap"),
    data_table.column("words", "Words to read", cell_class: "wrap"),
  ]
  live table = data_table.table(@lines, line => "{line.id}", @columns, is_paged: false)
  live most = max(1, @lines.map(line => line.words).max() else 0)

  <data_table.Table
    table={@table}
    label="Reading for each councillor"
    cards={false}
    class="reading"
  >
    view cell(line, field) {
      if field == "name" {
        <div class="person ink-{line.ink}">
          <b class="name">{line.name}</b>
          <small class="attendance">{line.attendance}</small>
        </div>
      } else {
        <div class="load ink-{line.ink}">
          <small class="numbers">{line.minutes}</small>
          <span class="words">{line.words.with_commas()}</span>
          <meter aria-label="Reading for {line.name}" max={@most} value={line.words}></meter>
        </div>
      }
    }
  </data_table.Table>
}

view Balance() {
  live unchecked = share_of(desk.book, none).numbers()
  live has_pins = tally.count_pins(desk.book) > 0

  <div class="balance" class.awaiting={desk.book.awaits_sharing}>
    <p class="verdict" role="status">
      if desk.book.awaits_sharing {
        "The pins have changed since this was shared out."
      } else if not desk.book.is_shared_exactly() {
        "This is the most even sharing found. There are too many to try them all."
      } else if @has_pins {
        "This is as even as attendance and the pins permit."
      } else {
        "This is as even as attendance permits."
      }
    </p>
    <button class="reshare" class.primary={desk.book.awaits_sharing} on.click={desk.reshare()}>
      <Icon name={icons.scale}/>
      if @has_pins { "Share out the rest" } else { "Share out again" }
    </button>
    if not @unchecked.is_empty() {
      <p class="unchecked">"Nobody is eligible to check {wording.minute_numbers(@unchecked)}."</p>
    }
  </div>
}
