import test_tabs { css, open_tab, role }
import ../rules/book { Book }
import ../rules/clock { Span, at }
import ../rules/meeting { Councillor, Item, Meeting }
import ../views/steps { agree, checker, is_pinned, mark_all, open_book, pin, remove, retype, stage }

with test_tabs

test "an interest that's declared late takes the item away, even if it's pinned" {
  tab = open_tab("/")
  pin(tab, 105, "Joan Corrigan")
  tab.click("Edit Joan Corrigan")
  tab.type(each("Declared an interest, and withdrew", "Declared an interest, but stayed"), "budg")
  tab.click(role(:option, "105 Budget and precept"))
  tab.click("Name")
  tab.click("Save")
  expect checker(tab, 105) != "Joan Corrigan" and not is_pinned(tab, 105)
  expect tab.is_visible(
    "The pin on minute 105 has come out, because Joan Corrigan declared an interest in it."
  )
}

test "an interest that's typed but never picked isn't silently dropped" {
  tab = open_tab("/")
  tab.click("Edit Joan Corrigan")
  tab.type("Declared an interest, and withdrew", each("105", "precept"))
  tab.click("Save")
  expect checker(tab, 105) != "Joan Corrigan"
  expect tab.texts(css(".ink-2 .attendance")) == ["Left 20:52 · Interest in 105"]
}

test "an interest in minute 5 isn't put on an earlier item with a 5 in its title" {
  tab = open_tab("/")
  retype(tab, "the heading", "First minute number", "1")
  retype(tab, "minute 2", "Title", "Minutes of 5 December")
  expect checker(tab, 5) == "Joan Corrigan"
  tab.click("Edit Joan Corrigan")
  tab.type("Declared an interest, and withdrew", "5")
  tab.press("enter")
  tab.click("Name")
  tab.click("Save")
  expect tab.texts(css(".ink-2 .attendance")) == ["Left 20:52 · Interest in 5"]
  expect checker(tab, 5) != "Joan Corrigan"
}

// Minutes 1 to 11. The first has every other's number and label in its title.
fn book_of_cross_references() -> Book {
  var record = Meeting(), contents = "Contents:"
  for number in 2..=11 { contents.add(" {number} Grants") }
  for number in 1..=11 {
    span = Span { from: at(19, number), to: at(19, number + 1) }
    record.add_item(Item { title: if number == 1 { contents } else { "Grants" }, span, words: 9 })
  }

  record.add_councillor(Councillor { name: "Ada" })
  Book(record)
}

test "a number or a label means that minute and no other, however it's entered" {
  set_time_limit(480s)
  book = book_of_cross_references()
  key = each("enter", "tab", ",")
  for entry in book.meeting.entries() {
    tab = open_book(book)

    // By the second time it's chosen already, and so it's left out of the list.
    for typed in ["{entry.number}", "{entry.number}", "{entry.number} {entry.item.title}"] {
      tab.click("Edit Ada")
      tab.type("Declared an interest, but stayed", typed)
      tab.press(key)
      tab.focus("Name")
      tab.click("Save")
      expect tab.texts(css(".attendance")) == ["Interest in {entry.number}"]
    }

    tab.close()
  }
}

test "a comma in a typed interest separates two entries" {
  tab = open_tab("/")
  retype(tab, "Joan Corrigan", "Declared an interest, but stayed", "103, 105")
  expect tab.texts(css(".ink-2 .attendance")) == ["Left 20:52 · Interest in 103 and 105"]
}

test "Enter after a comma adds no other interest" {
  tab = open_tab("/")
  mark_all(tab)
  agree(tab, 101)
  tab.click("Edit Tom Dunphy")
  tab.type("Declared an interest, and withdrew", each("105,", "105"))
  for _ in 0..2 { tab.press("enter") }
  if tab.is_visible("Save") { tab.click("Save") }
  expect tab.texts(css(".ink-3 .attendance")) == ["Interest in 104, 105 and 109"]
  expect tab.texts(css("#minute-105 .notes"))[0]
    .contains("Tom Dunphy declared an interest and withdrew")
  expect checker(tab, 101) == "Tom Dunphy" and stage(tab, 101) == "Agreed"
}

test "Enter in an empty field for interests adds nothing, even if there's only one item" {
  var record = Meeting()
  record.add_item(Item { title: "Grants", span: Span { from: at(19, 0), to: at(19, 5) }, words: 9 })
  record.add_councillor(Councillor { name: "Tom Dunphy" })
  tab = if each(true, false) { open_tab("/") } else { open_book(Book(record)) }
  before = tab.texts(css(".attendance"))
  tab.click("Edit Tom Dunphy")
  tab.click(each("Declared an interest, and withdrew", "Declared an interest, but stayed"))
  tab.press("enter")
  if tab.is_visible("Save") { tab.click("Save") }
  expect tab.texts(css(".attendance")) == before and not tab.is_visible("Save")
}

test "an interest that names no item, or several, is refused" {
  tab = open_tab("/")
  typed = each("5", "meeting")
  tab.click("Edit Joan Corrigan")
  tab.type("Declared an interest, and withdrew", typed)
  tab.click("Name")
  tab.click("Save")
  expect tab.is_visible("Which item is “{typed}”? Choose it from the list.")
}

test "an item with nobody eligible gets a checker once someone is found to have heard it" {
  tab = open_tab("/")
  tab.click("Edit Joan Corrigan")
  tab.type("Left early at", "")
  tab.click("Save")
  expect checker(tab, 109) == "Joan Corrigan" and tab.count(css(".unchecked")) == 0
  expect tab.texts(css(".ink-2 .attendance")) == ["Present throughout"]
}

test "a half-filled time out is refused, a blank one is ignored, and one can be removed" {
  tab = open_tab("/")
  tab.click("Edit Wilf Garrick")
  tab.click("Add a time out of the room")
  tab.click("Add a time out of the room")
  tab.type(css("#stepped-out-1"), "21:00")
  tab.click("Save")
  expect tab.is_visible("Give the time the absence ended, such as 19:30 or 7.30pm.")
  tab.type(css("#came-back-1"), "21:02")
  tab.click("Remove time out 1")
  tab.click("Save")
  expect tab.texts(css(".ink-5 .attendance")) == ["Out 21:00–21:02 · Interest in 109"]
}

test "a name that's taken, or leaving before arriving, is refused" {
  tab = open_tab("/")
  tab.click("Edit Dev Batra")
  tab.type("Left early at", "19:00")
  tab.click("Save")
  expect tab.has_text(css(".problem"), "They have to leave after they arrive.")
  tab.type("Name", " ife  EZE")
  tab.click("Save")
  expect tab.is_visible("There’s already a councillor called ife EZE.")
}

test "a time outside the meeting's hours is queried" {
  tab = open_tab("/")
  tab.click("Edit Dev Batra")
  tab.type("Arrived late at", "07:18")
  tab.click("Save")
  expect tab.texts(css(".person .query")) == ["Outside the meeting’s hours: 07:18"]
}

test "a time out at 10.05 in an evening meeting isn't put in the morning" {
  tab = open_tab("/")
  retype(tab, "minute 111", "Ended", "22:30")
  tab.click("Edit Wilf Garrick")
  tab.type("Stepped out at", "10.05")
  tab.type("Came back at", "10.15")
  tab.click("Save")
  expect tab.is_visible("Give the time the absence began, such as 19:30 or 7.30pm.")
  tab.type("Stepped out at", "10.05pm")
  tab.type("Came back at", "10.15pm")
  tab.click("Save")
  expect checker(tab, 111) != "Wilf Garrick"
}

test "someone who's absent or removed has nothing to read" {
  tab = open_tab("/")
  pin(tab, 104, "Dev Batra")
  tab.click("Edit Ife Eze")
  tab.click("Absent from the whole meeting")
  tab.click("Save")
  expect tab.texts(css(".ink-4 .words")) == ["0"] and is_pinned(tab, 104)
  remove(tab, "Dev Batra")
  expect tab.is_visible("The pin on minute 104 has come out, because its checker has been removed.")
  expect not tab.texts(css(".checker")).any(name => name == "Dev Batra" or name == "Ife Eze")
  expect tab.count(css(".signature")) == 10
}

test "a form that was left open doesn't erase what another tab has recorded" {
  (one, other) = (open_tab("/"), open_tab("/"))
  one.click("Edit Ife Eze")
  other.click("Edit Ife Eze")
  other.type("Left early at", "21:20")
  other.click("Save")
  one.click("Save")
  expect one.has_text(css(".problem"), "Another tab has changed this councillor.")
  expect other.texts(css(".ink-4 .attendance")) == ["Left 21:20 · Interest in 106 and 109"]
}

test "withdrawing breaks the ribbon and staying doesn't, and nobody can do both" {
  tab = open_tab("/")
  tab.click("Edit Joan Corrigan")
  tab.paste("Declared an interest, and withdrew", "101,")
  tab.paste("Declared an interest, but stayed", "102,")
  tab.click("Save")
  expect tab.count(css("#minute-101 .lane:nth-child(3) .silk")) == 0
  expect tab.count(css("#minute-102 .lane:nth-child(3) .silk")) == 1
  tab.click("Edit Joan Corrigan")
  tab.paste("Declared an interest, but stayed", "101,")
  tab.click("Save")
  expect tab.is_visible("They can’t have both withdrawn from an item and stayed for it.")
}

test "marking someone absent by mistake loses none of their times or interests" {
  tab = open_tab("/")
  name = each("Dev Batra", "Joan Corrigan", "Tom Dunphy", "Wilf Garrick")
  (attendance, notes) = (tab.texts(css(".attendance")), tab.texts(css(".notes")))
  for is_absent in [true, false] {
    tab.click("Edit {name}")
    tab.click("Absent from the whole meeting")
    tab.click("Save")
    tab.reload()
    expect tab.has_text(css(".notes"), name) == not is_absent
  }

  expect tab.texts(css(".attendance")) == attendance and tab.texts(css(".notes")) == notes
}

test "an absentee's mistyped time is refused, and shown so that it can be put right" {
  tab = open_tab("/")
  tab.click("Edit Dev Batra")
  tab.type("Arrived late at", "7.20")
  tab.click("Absent from the whole meeting")
  expect not tab.is_visible("Arrived late at")
  tab.click("Save")
  expect tab.is_visible("Give the time they arrived, such as 19:30 or 7.30pm.")
  tab.type("Arrived late at", "7.20pm")
  tab.click("Save")
  expect tab.texts(css(".ink-1 .attendance")) == ["Absent"]
}
