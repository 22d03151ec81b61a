// The buttons that lie on the desk, above the book.
import icons { Icon }
import widgets/menus
import ../desk
import ../rules/book { Book }
import ../rules/meeting { Meeting }
import ../rules/sample { sample_meeting }
import ./note { Note }

pub view Toolbar() {
  var shows_note = false

  <div class="toolbar">
    <button
      class="ghost icon tool"
      aria-label="Undo"
      data-tip="Undo"
      disabled={not desk.can_undo}
      on.click={desk.step_back()}
    >
      <Icon name={icons.undo_2}/>
    </button>
    <button
      class="ghost icon tool"
      aria-label="Redo"
      data-tip="Redo"
      disabled={not desk.can_redo}
      on.click={desk.step_forward()}
    >
      <Icon name={icons.redo_2}/>
    </button>
    <MeetingsMenu/>
    <button class="ghost tool wide-only" on.click={Window.print()}>
      <Icon name={icons.printer}/>"Print"
    </button>
    <button class="ghost tool" on.click={@shows_note = true}>
      <Icon name={icons.mail}/>"Covering note"
    </button>
  </div>
  if @shows_note { <Note on.close={@shows_note = false}/> }
}

view MeetingsMenu() {
  <menus.Menu class="ghost tool">
    view label() { <Icon name={icons.book_open}/>"Meetings" }
    <menus.MenuItem on.click={desk.open_instead(Book(desk.meeting.following()))}>
      "Start the next meeting"
    </menus.MenuItem>
    <menus.MenuItem on.click={desk.open_instead(Book(Meeting()))}>
      "Start a blank book"
    </menus.MenuItem>
    <menus.MenuItem on.click={desk.open_instead(Book(sample_meeting()))}>
      "Show the sample meeting"
    </menus.MenuItem>
  </menus.Menu>
}
