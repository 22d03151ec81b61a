// In these tests a tab has been frozen, so it still shows a book that another tab has changed.
import json
import test_tabs { BrowserTab, css, open_tab }
import ./rules/helpers { random_meeting }
import ./views/steps { checker, choose, elsewhere, is_pinned, retype, saved_text }

with test_tabs

test "unpinning one councillor doesn't take out another's pin" {
  tab = open_tab("/")
  steps.pin(tab, 105, "Dev Batra")
  elsewhere(tab, false, other => steps.pin(other, 105, "Ife Eze"))
  tab.click(css(`[aria-label="Unpin 105 from Dev Batra"]`))
  expect checker(tab, 105) == "Ife Eze" and is_pinned(tab, 105)
}

test "the next meeting has the council as it is now" {
  tab = open_tab("/")
  rename_elsewhere(tab, "Ife Eze", "Ada Pike")
  choose(tab, "Start the next meeting")
  rename_elsewhere(tab, "Wilf Garrick", "Bo Quill")
  tab.click("Replace")
  expect tab.texts(css(".name"))[4..] == ["Ada Pike", "Bo Quill"]
}

type Press = ribbon_unpin | ribbon_pin | margin_pin | margin_unpin

// The other meeting uses the sample's ids, so a press there would find an item and a councillor.
test "no press on a margin or a ribbon changes a book that the tab hadn't shown" {
  tab = open_tab("/")
  steps.pin(tab, 105, "Dev Batra")
  if each(true, false) {
    elsewhere(tab, false, other => steps.pin(other, 105, "Ife Eze"))
  } else {
    tab.store(:unsent, "minute-book", json.encode(Book(random_meeting(1, 11, 6))), is_heard: false)
  }

  before = saved_text(tab)
  match each(Press.all) {
    :ribbon_unpin => tab.click(css(`[aria-label="Unpin 105 from Dev Batra"]`))
    :ribbon_pin => tab.click(css(`[aria-label="Pin 105 to Tom Dunphy"]`))
    :margin_pin => steps.pin(tab, 105, "Tom Dunphy")
    :margin_unpin => steps.unpin(tab, 105)
  }

  expect saved_text(tab) == before
  expect tab.is_visible("Another tab has changed the book. Look at it, and try again.")
}

test "what's sent out is the latest book" {
  tab = open_tab("/")
  rename_elsewhere(tab, "Ife Eze", "Ada Pike")
  choose(tab, "Save to a file")
  expect tab.downloads()[0].text() == saved_text(tab)
  rename_elsewhere(tab, "Ada Pike", "Bo Quill")
  tab.click("Print")
  expect tab.texts(css(".ink-4 .name")) == ["Bo Quill"]
  rename_elsewhere(tab, "Bo Quill", "Cy Rudd")
  tab.click("Covering note")
  expect tab.has_text(css("pre"), "Cy Rudd")
  rename_elsewhere(tab, "Cy Rudd", "Di Snow")
  tab.click("Copy for an email")
  expect tab.copied()?.contains("Di Snow") == true
}

fn rename_elsewhere(tab: BrowserTab, from: Str, to: Str) {
  elsewhere(tab, false, other => retype(other, from, "Name", to))
}
