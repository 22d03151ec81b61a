import test_tabs { BrowserTab, css, open_tab }
import ../rules/book { Book }
import ../rules/helpers { random_meeting }
import ../rules/sample { sample_meeting }
import ../views/steps {
  begin_item, checker, choose, elsewhere, is_pinned, open_book, pin, remove, retype, saved_book,
  saved_text,
}

with test_tabs

test "opening any form and saving it changes nothing" {
  set_time_limit(120s)
  book = Book(each(sample_meeting(), random_meeting(1, 9, 9), random_meeting(2, 9, 9)))
  tab = open_book(book)
  items = book.meeting.entries().map(entry => "minute {entry.number}")
  names = book.meeting.seats().map(seat => copy seat.councillor.name)
  for what in items + names + ["the heading"] {
    tab.click("Edit {what}")
    tab.click("Save")
    expect not tab.is_visible("Save") and saved_book(tab) == book
  }

  expect tab.is_disabled("Undo")
}

test "an Escape too many, in closing the list of items, doesn't lose the form" {
  tab = open_tab("/")
  tab.click("Edit Ife Eze")
  tab.type("Left early at", "20:00")
  tab.type("Declared an interest, and withdrew", "budg")
  for _ in 0..3 { tab.press("escape") }
  expect tab.count(css(".frame")) == 1
}

test "every form asks before Escape or a reload loses a change, and only if it has one" {
  tab = open_tab("/")
  (opener, field) = each(
    ("Add an item", "Summary or full wording (optional)"),
    ("Edit minute 104", "Title"),
    ("Split in two, minute 104", "Wording of the second part"),
    ("Add councillors", "Names"),
    ("Edit Ife Eze", "Declared an interest, and withdrew"),
    ("Edit the heading", "Council"),
    ("Edit the heading", "First minute number"),
  )

  tab.click(opener)
  tab.press("escape")
  expect tab.count(css("dialog")) == 0
  tab.click(opener)
  tab.reload()
  expect tab.browser_messages().is_empty()

  for answer in ["Discard", "Keep editing"] {
    tab.click(opener)
    tab.type(field, "105")
    tab.press_in("Save", "escape")
    tab.click(answer)
    expect tab.is_visible("Save") == (answer == "Keep editing")
  }

  tab.reload()
  expect tab.browser_messages() == ["Leave site?"]
}

// In the rest of these tests, a form is left open while another tab changes the book.

fn expect_refusal(tab: BrowserTab, button: Str, problem: Str) {
  before = saved_text(tab)
  tab.click(button)
  expect saved_text(tab) == before
  expect tab.texts(css(".problem")) == [problem]
}

const item_changed = "Another tab has changed this item. Cancel, and open it again."
const heading_changed = "Another tab has changed the heading. Cancel, and open it again."
const councillor_changed = "Another tab has changed this councillor. Cancel, and open them again."

test "an item's form doesn't put back a start that another tab has moved" {
  tab = open_tab("/")
  tab.click("Edit minute 104")
  elsewhere(tab, each(true, false), other => retype(other, "minute 104", "Began", "19:15"))
  tab.type("Title", "Twelve houses")
  expect_refusal(tab, "Save", item_changed)
  expect_refusal(tab, "Remove", item_changed)
  expect tab.value("Title") == "Twelve houses"

  tab.click("Cancel")
  retype(tab, "minute 104", "Title", "Twelve houses")
  expect tab.texts(css("#minute-104 :is(h3, .particulars)"))
    == ["104 Twelve houses", "19:15–19:52 · 710 words"]
  pin(tab, 104, "Dev Batra")
  expect tab.texts(css(".refusal p")) == ["Not pinned. Dev Batra didn’t arrive until 19:18."]
}

test "of several reasons, the heading comes first, then the item, a time and the title" {
  tab = open_tab("/")
  tab.click("Edit minute 105")
  tab.type("Title", "")
  tab.type("Began", "10:15")
  expect_refusal(
    tab,
    "Save",
    "This is an evening meeting. Type 22:15 for the night, or 10:15am for the day.",
  )
  is_heard = each(true, false)
  elsewhere(tab, is_heard, other => retype(other, "minute 105", "Words", "800"))
  expect_refusal(tab, "Save", item_changed)
  elsewhere(tab, is_heard, other => retype(other, "the heading", "Meeting", "Annual meeting"))
  expect_refusal(tab, "Save", heading_changed)
}

test "a councillor's form doesn't erase a departure that another tab has recorded" {
  tab = open_tab("/")
  tab.click("Edit Ife Eze")
  elsewhere(tab, each(true, false), other => retype(other, "Ife Eze", "Left early at", "21:20"))
  expect_refusal(tab, each("Save", "Remove"), councillor_changed)
}

test "the heading's form doesn't put back a number that another tab has changed" {
  tab = open_tab("/")
  tab.click("Edit the heading")
  elsewhere(tab, each(true, false), it => retype(it, "the heading", "First minute number", "7"))
  tab.type("Meeting", "Annual meeting")
  expect_refusal(tab, "Save", heading_changed)
}

// An item would come back without the interests in it, which went when it did.
test "a form doesn't bring back what another tab has removed" {
  tab = open_tab("/")
  (what, noun) = each(("minute 104", "item"), ("Tom Dunphy", "councillor"))
  tab.click("Edit {what}")
  elsewhere(tab, each(true, false), other => remove(other, what))
  expect_refusal(tab, "Save", "Another tab has removed this {noun}.")
}

test "an interest stays on its item while another tab renumbers the items" {
  tab = open_tab("/")
  tab.click("Edit Tom Dunphy")
  tab.paste("Declared an interest, but stayed", "105,")
  elsewhere(tab, each(true, false), other => remove(other, "minute 101"))
  tab.click("Save")
  expect tab.texts(css("#minute-104 h3")) == ["104 Budget and precept"]
  expect tab.texts(css(".ink-3 .attendance")) == ["Interest in 103, 104 and 108"]
}

test "a new interest isn't put on an item that another tab has changed or removed" {
  tab = open_tab("/")
  tab.click("Edit Joan Corrigan")
  tab.paste(each("Declared an interest, and withdrew", "Declared an interest, but stayed"), "105,")
  is_removed = each(true, false)
  elsewhere(tab, true, other => if is_removed {
    remove(other, "minute 105")
  } else {
    retype(other, "minute 105", "Title", "Bunting")
  })

  expect_refusal(
    tab,
    "Save",
    "Another tab has changed an item that’s named here. Cancel, and open this again.",
  )
}

fn start_next_meeting(tab: BrowserTab) {
  choose(tab, "Start the next meeting")
  tab.click("Replace")
}

// Its councillors will have the same ids and records in the meeting that follows it.
fn open_february() -> BrowserTab {
  tab = open_book(Book(sample_meeting().following()))
  retype(tab, "the heading", "Date", "2027-02-02")
  tab
}

test "a departure from one meeting isn't recorded in the next" {
  tab = open_february()
  tab.click("Edit Ife Eze")
  tab.type("Left early at", "20:00")
  elsewhere(tab, true, start_next_meeting)
  tab.click("Save")
  expect saved_book(tab).meeting.councillors.all((_, it) => it.left is none)
}

test "no form changes a meeting other than the one that it was opened in" {
  tab = open_february()
  (opener, button) = each(
    ("Edit Ife Eze", "Save"),
    ("Edit Ife Eze", "Remove"),
    ("Edit the heading", "Save"),
    ("Add councillors", "Save"),
    ("Add an item", "Save"),
    ("Add an item", "Save and add another"),
  )

  if opener == "Add an item" {
    begin_item(tab, "Bins", "1900", "1930", 50)
  } else {
    tab.click(opener)
  }

  if opener == "Add councillors" { tab.paste("Names", "Ada Pike,") }
  elsewhere(tab, each(true, false), start_next_meeting)
  expect_refusal(tab, button, heading_changed)
}

test "a name that another tab has just used is taken" {
  tab = open_tab("/")
  if each(true, false) {
    tab.click("Add councillors")
    tab.paste("Names", "Ada Pike,")
  } else {
    tab.click("Edit Dev Batra")
    tab.type("Name", "Ada Pike")
  }

  elsewhere(tab, each(true, false), other => retype(other, "Ife Eze", "Name", "Ada Pike"))
  expect_refusal(tab, "Save", "There’s already a councillor called Ada Pike.")
}

test "a form is saved if the other tab changed something else, and both changes stay" {
  tab = open_tab("/")
  (what, field) = each(("minute 104", "Title"), ("Tom Dunphy", "Name"), ("the heading", "Council"))
  tab.click("Edit {what}")
  elsewhere(tab, each(true, false), other => {
    pin(other, 104, "Ife Eze")
    retype(other, "minute 109", "Words", "199")
  })

  tab.type(field, "Retyped")
  tab.click("Save")
  expect tab.has_text(css("main"), "Retyped") and tab.has_text(css("#minute-109"), "199 words")
  expect checker(tab, 104) == "Ife Eze" and is_pinned(tab, 104)
}
