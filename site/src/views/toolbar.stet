// The buttons that lie on the desk, above the book.
import browser
import icons { Icon }
import json
import widgets/menus
import widgets/toasts
import ../book_file
import ../actions/replacing
import ../desk
import ../rules/book { Book }
import ../rules/meeting { Meeting }
import ../rules/sample { sample_meeting }
import ./messages

pub view Toolbar() {
  <div class="toolbar">
    <button
      class="ghost icon tool"
      aria-label="Undo"
      data-tip="Undo"
      disabled={not desk.can_undo}
      on.click={desk.step_back()}
    >
      <Icon name={icons.undo_2}/>
    </button>
    <button
      class="ghost icon tool"
      aria-label="Redo"
      data-tip="Redo"
      disabled={not desk.can_redo}
      on.click={desk.step_forward()}
    >
      <Icon name={icons.redo_2}/>
    </button>
    <MeetingsMenu/>
    <button class="ghost tool wide-only" on.click={print_book()}>
      <Icon name={icons.printer}/>"Print"
    </button>
    <button class="ghost tool" on.click={messages.open(:covering_note)}>
      <Icon name={icons.mail}/>"Covering note"
    </button>
    if desk.is_sample {
      <button
        class="invitation wide-only"
        on.click={replacing.open_instead(:other(Book(Meeting())))}
      >
        "Start your own"
      </button>
    }
  </div>
}

view MeetingsMenu() {
  // A new key replaces the field, so that the same file can be chosen again.
  var files_chosen = 0

  <menus.Menu class="ghost tool">
    view label() { <Icon name={icons.book_open}/>"Meetings" }
    <menus.MenuItem on.click={replacing.open_instead(:next_meeting)}>
      "Start the next meeting"
    </menus.MenuItem>
    <menus.MenuItem on.click={replacing.open_instead(:other(Book(Meeting())))}>
      "Start a blank book"
    </menus.MenuItem>
    <menus.MenuItem on.click={replacing.open_instead(:other(Book(sample_meeting())))}>
      "Show the sample meeting"
    </menus.MenuItem>
    <menus.MenuItem on.click={download()}>"Save to a file"</menus.MenuItem>
    <menus.MenuItem on.click={Window.click_match("#book-file", 0)}>"Open a file"</menus.MenuItem>
  </menus.Menu>
  <input
    type="file"
    id="book-file"
    aria-label="The file to open"
    accept=".json"
    hidden
    key={@files_chosen}
    on.change={
      for file in event.files { open_file(file) }
      @files_chosen += 1
    }
  />
}

action print_book() {
  skip if running

  desk.catch_up()
  await next_draw()
  Window.print()
}

fn download() {
  desk.catch_up()
  name = if desk.meeting.heading.date is some(date) {
    "minutes-{date}.json"
  } else {
    "minutes.json"
  }

  Files.download(File([json.encode(desk.book)], name))
}

action open_file(file: File) {
  skip if running

  if await Files.read_text(file) is some(text) and book_file.open(text) is some(opened) {
    if opened.was_uneven {
      toasts.show(
        "That file’s reading isn’t even, so opening it shares it out again.",
        kind: :warning,
      )
    }

    replacing.open_instead(:other(opened.book))
  } else {
    toasts.show("That file isn’t a minute book, or it has been damaged.", kind: :error)
  }
}
