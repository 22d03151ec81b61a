import json
import test_tabs { open_tab }
import ../rules/book { Book }
import ../rules/sample { sample_meeting }
import ./steps { choose, elsewhere, is_pinned, open_stored, pin, retype, saved_text }

with test_tabs

const warning = "The meeting that was saved here can’t be read, so this is the sample. The next change will replace it."

test "an unreadable meeting can be saved to a file, before a change replaces it" {
  tab = open_stored("damaged")
  expect tab.is_visible(warning)
  tab.click("Save it to a file")
  expect tab.downloads().map(file => file.text()) == ["damaged"]
  expect saved_text(tab) == "damaged" and tab.is_visible(warning) and tab.is_disabled("Undo")
}

test "the file has exactly the stored text, whatever the damage" {
  sound = json.encode(Book(sample_meeting()))
  text = each(
    "",
    " \r\n\t“Café” \u{0}\u{1F4CC}\n",
    "\u{FEFF}[",
    "{sound.first_bytes(900)}",
    sound.replace(`[4,{"shared":13}]`, `[4,{"shared":15}]`),  // Tom Dunphy withdrew from this item.
  )

  tab = open_stored(text)
  tab.click("Save it to a file")
  [file] = tab.downloads() else panic("there should be one download")
  expect file.body == text.bytes and saved_text(tab) == text
}

test "a refusal, or a step that changes nothing, doesn't replace it" {
  tab = open_stored("damaged")
  pin(tab, 103, "Dev Batra")
  tab.click("Share out again")
  retype(tab, "Ife Eze", "Name", "Ife Eze")
  retype(tab, "Ife Eze", "Name", "")
  expect saved_text(tab) == "damaged"
}

type Change = pin | form | blank_book | next_meeting

test "no change replaces it until the warning has been shown, even in a tab that was frozen" {
  tab = open_tab("/")
  tab.store(:unsent, "minute-book", "damaged", is_heard: false)
  change = each(Change.all)
  for was_warned in [false, true] {
    expect tab.is_visible(warning) == was_warned
    match change {
      :pin => pin(tab, 105, "Ife Eze")
      :form => retype(tab, "Ife Eze", "Name", "Ada Pike")
      :blank_book => choose(tab, "Start a blank book")
      :next_meeting => choose(tab, "Start the next meeting")
    }

    expect (saved_text(tab) != "damaged") == was_warned
    if change == :form and not was_warned { tab.click("Cancel") }
  }

  expect not tab.is_visible(warning)
}

test "once another tab has replaced it, that tab's book isn't passed off as the unreadable one" {
  tab = open_stored("damaged")
  elsewhere(tab, false, other => pin(other, 105, "Ife Eze"))
  tab.click("Save it to a file")
  expect tab.downloads().is_empty() and is_pinned(tab, 105) and not tab.is_visible(warning)
}
