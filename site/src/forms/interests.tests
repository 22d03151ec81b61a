// Declaring an interest, in the two fields of a councillor's form.
import random
import test_tabs { BrowserTab, css, open_tab, role }
import ../rules/book { Book }
import ../rules/clock { Span, at }
import ../rules/meeting { Councillor, Item, Meeting }
import ../views/steps { agree, checker, is_pinned, mark_all, open_book, pin, retype, stage }

with test_tabs

test "an interest that's declared late takes the item away, even if it's pinned" {
  tab = open_tab("/")
  pin(tab, 105, "Joan Corrigan")
  tab.click("Edit Joan Corrigan")
  tab.type(each("Declared an interest, and withdrew", "Declared an interest, but stayed"), "budg")
  tab.click(role(:option, "105 Budget and precept"))
  tab.click("Name")
  tab.click("Save")
  expect checker(tab, 105) != "Joan Corrigan" and not is_pinned(tab, 105)
  expect tab.is_visible(
    "The pin on minute 105 has come out, because Joan Corrigan declared an interest in it."
  )
}

test "an interest that's typed but never picked isn't silently dropped" {
  tab = open_tab("/")
  tab.click("Edit Joan Corrigan")
  tab.type("Declared an interest, and withdrew", each("105", "precept"))
  tab.click("Save")
  expect checker(tab, 105) != "Joan Corrigan"
  expect tab.texts(css(".ink-2 .attendance")) == ["Left 20:52 · Interest in 105"]
}

test "an interest in minute 5 isn't put on an earlier item with a 5 in its title" {
  tab = open_tab("/")
  retype(tab, "the heading", "First minute number", "1")
  retype(tab, "minute 2", "Title", "Minutes of 5 December")
  expect checker(tab, 5) == "Joan Corrigan"
  tab.click("Edit Joan Corrigan")
  tab.type("Declared an interest, and withdrew", "5")
  tab.press("enter")
  tab.click("Name")
  tab.click("Save")
  expect tab.texts(css(".ink-2 .attendance")) == ["Left 20:52 · Interest in 5"]
  expect checker(tab, 5) != "Joan Corrigan"
}

// Minutes 1 to 11. The first has every other's number and label in its title.
fn book_of_cross_references() -> Book {
  var record = Meeting(), contents = "Contents:"
  for number in 2..=11 { contents.add(" {number} Grants") }
  for number in 1..=11 {
    span = Span { from: at(19, number), to: at(19, number + 1) }
    record.add_item(Item { title: if number == 1 { contents } else { "Grants" }, span, words: 9 })
  }

  record.add_councillor(Councillor { name: "Ada" })
  Book(record)
}

test "a number or a label means that minute and no other, however it's entered" {
  set_time_limit(480s)
  book = book_of_cross_references()
  key = each("enter", "tab", ",")
  for entry in book.meeting.entries() {
    tab = open_book(book)

    // By the second time it's chosen already, and so it's left out of the list.
    for typed in ["{entry.number}", "{entry.number}", "{entry.number} {entry.item.title}"] {
      tab.click("Edit Ada")
      tab.type("Declared an interest, but stayed", typed)
      tab.press(key)
      tab.focus("Name")
      tab.click("Save")
      expect tab.texts(css(".attendance")) == ["Interest in {entry.number}"]
    }

    tab.close()
  }
}

test "a comma in a typed interest separates two entries" {
  tab = open_tab("/")
  retype(tab, "Joan Corrigan", "Declared an interest, but stayed", "103, 105")
  expect tab.texts(css(".ink-2 .attendance")) == ["Left 20:52 · Interest in 103 and 105"]
}

test "Enter after a comma adds no other interest" {
  tab = open_tab("/")
  mark_all(tab)
  agree(tab, 101)
  tab.click("Edit Tom Dunphy")
  tab.type("Declared an interest, and withdrew", each("105,", "105"))
  for _ in 0..2 { tab.press("enter") }
  if tab.is_visible("Save") { tab.click("Save") }
  expect tab.texts(css(".ink-3 .attendance")) == ["Interest in 104, 105 and 109"]
  expect tab.texts(css("#minute-105 .notes"))[0]
    .contains("Tom Dunphy declared an interest and withdrew")
  expect checker(tab, 101) == "Tom Dunphy" and stage(tab, 101) == "Agreed"
}

test "Enter in an empty field for interests adds nothing, even if there's only one item" {
  var record = Meeting()
  record.add_item(Item { title: "Grants", span: Span { from: at(19, 0), to: at(19, 5) }, words: 9 })
  record.add_councillor(Councillor { name: "Tom Dunphy" })
  tab = if each(true, false) { open_tab("/") } else { open_book(Book(record)) }
  before = tab.texts(css(".attendance"))
  tab.click("Edit Tom Dunphy")
  tab.click(each("Declared an interest, and withdrew", "Declared an interest, but stayed"))
  tab.press("enter")
  if tab.is_visible("Save") { tab.click("Save") }
  expect tab.texts(css(".attendance")) == before and not tab.is_visible("Save")
}

test "an interest that names no item, or several, is refused" {
  tab = open_tab("/")
  typed = each("5", "meeting")
  tab.click("Edit Joan Corrigan")
  tab.type("Declared an interest, and withdrew", typed)
  tab.click("Name")
  tab.click("Save")
  expect tab.is_visible("Which item is “{typed}”? Choose it from the list.")
}

test "text that fits several items heads their list, and one of them can be picked" {
  tab = open_tab("/")
  tab.click("Edit Joan Corrigan")
  tab.type("Declared an interest, but stayed", "meeting")
  expect tab.texts(role(:option))
    == ["meeting", "102 Minutes of the December meeting", "111 Correspondence and next meeting"]
  for key in ["down", "down", "enter"] { tab.press(key) }
  tab.press_in("Name", "enter")
  expect tab.texts(css(".ink-2 .attendance")) == ["Left 20:52 · Interest in 111"]
}

test "typing None of these isn't the same as picking it, even if it fits several items" {
  tab = open_tab("/")
  if each(false, true) {
    for number in [101, 102] {
      retype(tab, "minute {number}", "Title", "None of these sites")
    }
  }

  tab.click("Edit Joan Corrigan")
  tab.type("Declared an interest, but stayed", "None of these")
  tab.press("enter")
  tab.press_in("Name", "enter")
  expect tab.texts(css(".problem")) == ["Which item is “None of these”? Choose it from the list."]
}

test "withdrawing breaks the ribbon and staying doesn't, and nobody can do both" {
  tab = open_tab("/")
  tab.click("Edit Joan Corrigan")
  tab.paste("Declared an interest, and withdrew", "101,")
  tab.paste("Declared an interest, but stayed", "102,")
  tab.click("Save")
  expect tab.count(css("#minute-101 .lane:nth-child(3) .silk")) == 0
  expect tab.count(css("#minute-102 .lane:nth-child(3) .silk")) == 1
  tab.click("Edit Joan Corrigan")
  tab.paste("Declared an interest, but stayed", "101,")
  tab.click("Save")
  expect tab.is_visible("They can’t have both withdrawn from an item and stayed for it.")
}

// The rest of this file presses keys at random in those fields.

table Field | id: Str    | councillor: Str | lane: Int {
  withdrew  | "withdrew" | "Tom Dunphy"    | 3
  stayed    | "stayed"   | "Ife Eze"       | 4
}

// Each with the sample's minutes that it names. It's none if the text fits several, or fits none.
const texts: List<(Text, List<Int>?)> = [
  ("", some([])),
  (" ", some([])),
  (",", some([])),
  ("105", some([105])),
  ("105,", some([105])),
  ("109", some([109])),
  ("103; 107, ", some([103, 107])),
  ("102, geese", some([102, 108])),
  ("110 Accounts for payment", some([110])),
  ("meeting", none),
  ("council", some([109])),
  ("ts", none),
  ("5", none),
]

fn recorded(tab: BrowserTab, field: Field) -> Set<Int> {
  shown = tab.texts(css(".ink-{field.lane} .attendance")).join("")
  Set.of(shown.replace(",", "").words().list().filter_map(word => word.to_int()))
}

// Moves down the list with the arrow, and picks that minute.
fn pick(tab: BrowserTab, field: Field, rows: Int) -> Int {
  for _ in 0..rows { tab.press("down") }
  row = tab.attribute(css("#{field.id}"), "aria-activedescendant") else panic("no row is active")
  number = tab.texts(css("#{row}"))[0].cut(' ').0.to_int() else panic("that row isn't a minute")
  tab.press("enter")
  number
}

test "after any typing and Enters, the interests are just those that were typed or picked" {
  set_time_limit(5m)
  tab = open_tab("/")
  field = each(Field.all)
  at_first = recorded(tab, field)
  var generator = random.new(each(1, 2))
  for first in 0..texts.size {
    var expected = copy at_first, is_unclear = false
    tab.click("Edit {field.councillor}")
    for turn in 0..3 {
      if not tab.is_visible("Save") { break }
      if turn > 0 and generator.below(3) == 0 {
        tab.focus("Name")
        tab.click(css("#{field.id}"))
        expected.add(pick(tab, field, 1 + generator.below(2)))
      } else {
        (text, meant) = texts[if turn == 0 { first } else { generator.below(texts.size) }]
        tab.click(css("#{field.id}"))
        tab.type(css("#{field.id}"), text)
        tab.press("enter")
        if meant is none { is_unclear = true }
        for number in meant else [] { expected.add(number) }
      }

      if generator.below(4) == 0 and tab.is_visible("Save") { tab.press("enter") }
    }

    if tab.is_visible("Save") { tab.press_in("Name", "enter") }
    expect tab.is_visible(css(".problem")) == is_unclear
    if is_unclear { tab.click("Cancel") }
    expect recorded(tab, field) == if is_unclear { at_first } else { expected }
    if tab.is_enabled("Undo") { tab.click("Undo") }
  }
}
