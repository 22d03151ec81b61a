import test_tabs { BrowserTab, css, open_tab }
import ../rules/book { Book }
import ../rules/helpers { item, minute }
import ../rules/meeting { Councillor, Item, Meeting }
import ../rules/sample { sample_meeting }
import ../views/steps {
  agree, begin_split, checker, comment, elsewhere, is_pinned, letters_due, mark_all, open_book, pin,
  query, remove, retype, saved_book, saved_text, split, stage,
}

with test_tabs

const first_wording = "Resolved: to set a precept of £184,200,"
const second_wording = "a rise of 3.1% for a Band D household."
const even_totals: List<Text> = ["590", "610", "630", "660", "690", "710"]

fn split_the_budget(tab: BrowserTab) {
  begin_split(tab, 105, "20:11", "The precept", "300")
  expect tab.value("Wording of the first part") == "{first_wording} {second_wording}"
  expect tab.value("Wording of the second part") == ""
  tab.type("Wording of the first part", "{first_wording} ")
  tab.type("Wording of the second part", second_wording)
  tab.click("Save")
}

fn entry(tab: BrowserTab, number: Int) -> List<Text> {
  tab.texts(css("#minute-{number} :is(h3, .particulars, .summary)"))
}

fn totals(tab: BrowserTab) -> List<Text> { tab.texts(css(".words")).sorted() }

fn expect_refusal(tab: BrowserTab, problem: Str) {
  fields = ["Second part began", "Its title", "Words in it", "Wording of the first part"]
  (before, typed) = (saved_text(tab), fields.map(field => tab.value(field)))
  tab.click("Save")
  expect tab.texts(css(".problem")) == [problem]
  expect saved_text(tab) == before and fields.map(field => tab.value(field)) == typed
  tab.click("Cancel")
}

fn expect_two_parts(tab: BrowserTab) {
  expect entry(tab, 105) == ["105 Budget and precept", "19:52–20:11 · 460 words", first_wording]
  expect entry(tab, 106) == ["106 The precept", "20:11–20:25 · 300 words", second_wording]
  expect tab.texts(css(".minute-number")).last() == "112" and totals(tab) == even_totals
}

test "the budget is split, and that outlasts a reload or is undone in one step" {
  tab = open_tab("/")
  at_first = tab.texts(css(".minute"))
  split_the_budget(tab)
  expect_two_parts(tab)
  if each(true, false) {
    tab.reload()
  } else {
    tab.click("Undo")
    expect tab.texts(css(".minute")) == at_first and tab.is_disabled("Undo")
    expect saved_book(tab) == Book(sample_meeting())
    tab.click("Redo")
  }

  expect_two_parts(tab)
}

test "a latecomer may check the second part only if he was there as it began" {
  tab = open_tab("/")
  (at, was_there) = each(("7.18pm", true), ("19:17", false))
  split(tab, 103, at, "The pothole", "240")
  if was_there {
    expect totals(tab) == ["580", "600", "620", "620", "710", "760"]
  }

  for (number, is_accepted) in [(104, was_there), (103, false)] {
    pin(tab, number, "Dev Batra")
    expect is_pinned(tab, number) == is_accepted
    expect tab.texts(css(".refusal p")).has("Not pinned. Dev Batra didn’t arrive until 19:18.")
      == not is_accepted
  }
}

test "a queried item stays with its checker as Changed, and only its second part is shared out" {
  tab = open_tab("/")
  mark_all(tab)
  agree(tab, 101)
  query(tab, 105, "It was 3.2%")
  (checkers, stages) = (tab.texts(css(".checker")), tab.texts(css(".stage")))
  (at, name, ink, words) =
    each(("20:11", "Wilf Garrick", 5, "660"), ("20:10", "Tom Dunphy", 3, "690"))
  split(tab, 105, at, "The precept", "100")
  expect checker(tab, 105) == "Joan Corrigan" and comment(tab, 105) == "Joan Corrigan: It was 3.2%"
  expect comment(tab, 106) == ""
  expect tab.texts(css(".checker")) == checkers[..5] + [Text(name)] + checkers[5..]
  expect tab.texts(css(".stage")) == stages[..4] + [Text("Changed"), "Not sent"] + stages[5..]
  expect tab.texts(css(".ink-2 .words")) == ["660"]
  expect tab.texts(css(".ink-{ink} .words")) == [words]
  expect letters_due(tab) == "Joan Corrigan, {name}" and tab.is_visible("1 of 11 items agreed")
}

test "a pin stays on the first part alone" {
  tab = open_tab("/")
  pin(tab, 105, "Tom Dunphy")
  split_the_budget(tab)
  expect checker(tab, 105) == "Tom Dunphy" and is_pinned(tab, 105)
  expect checker(tab, 106) != "Tom Dunphy" and not is_pinned(tab, 106)
  expect_two_parts(tab)
}

test "a split is refused unless each part has a minute, a word and a title" {
  set_time_limit(120s)
  tab = open_tab("/")
  at_first = tab.texts(css(".minute"))
  outside = "The second part has to begin after 19:52 and before 20:25."
  no_words = "Each part needs at least one word. Give a whole number from 1 to 759."
  for (at, title, words, problem) in [
    ("19:52", "The precept", "300", outside),
    ("20:25", "The precept", "300", outside),
    ("20:30", "The precept", "300", outside),
    ("20:11", "The precept", "0", no_words),
    ("20:11", "The precept", "760", no_words),
    ("20:11", "   ", "300", "Give the second part a title."),
  ] {
    begin_split(tab, 105, at, title, words)
    expect_refusal(tab, problem)
    expect tab.texts(css(".minute")) == at_first and tab.is_disabled("Undo")
  }

  split(tab, 105, "19:53", "The precept", "759")
  expect entry(tab, 105)[1] == "19:52–19:53 · 1 word"
  expect entry(tab, 106)[1] == "19:53–20:25 · 759 words"
  too_short = "This item lasts only a minute, so it can’t be split."
  begin_split(tab, 105, "19:53", "The rest", "1")
  expect tab.is_visible(too_short)
  expect_refusal(tab, too_short)
}

test "a split is refused if another tab has changed the item" {
  tab = open_tab("/")
  begin_split(tab, 105, "20:11", "The precept", "300")
  elsewhere(tab, each(true, false), other => retype(other, "minute 105", "Words", "800"))
  expect_refusal(tab, "Another tab has changed this item. Cancel, and open it again.")
  expect tab.count(css(".minute")) == 11 and entry(tab, 105)[1] == "19:52–20:25 · 800 words"
}

test "an item that nobody heard all of is split between those who heard each part" {
  var record = Meeting()
  record.add_councillor(Councillor { name: "Ada", left: minute("19:10") })
  record.add_councillor(Councillor { name: "Bo", arrived: minute("19:10") })
  record.add_item(item("Finance", "19:00", "19:20", words: 400))
  tab = open_book(Book(record))
  expect checker(tab, 1) == "Nobody eligible"
  split(tab, 1, "19:10", "Grants", "150")
  expect tab.texts(css(".checker")) == ["Ada", "Bo"] and tab.texts(css(".words")) == ["250", "150"]
}

test "a split is refused if another tab has removed the item, or changed the heading" {
  tab = open_tab("/")
  begin_split(tab, 105, "20:11", "The precept", "300")
  if each(true, false) {
    elsewhere(tab, each(true, false), other => remove(other, "minute 105"))
    expect_refusal(tab, "Another tab has removed this item.")
  } else {
    elsewhere(tab, each(true, false), other => retype(other, "the heading", "Meeting", "Annual"))
    expect_refusal(tab, "Another tab has changed the heading. Cancel, and open it again.")
  }
}

test "a split follows its item, and keeps what another tab has done meanwhile" {
  tab = open_tab("/")
  begin_split(tab, 105, "20:11", "The precept", "300")
  elsewhere(tab, each(true, false), other => {
    mark_all(other)
    agree(other, 105)
    split(other, 103, "19:18", "The pothole", "240")
    other.click("Edit Ife Eze")
    other.paste("Declared an interest, but stayed", "106,")
    other.click("Save")
  })

  tab.click("Save")
  expect entry(tab, 107) == ["107 The precept", "20:11–20:25 · 300 words"]
  expect checker(tab, 106) == "Joan Corrigan" and stage(tab, 106) == "Changed"
  expect tab.texts(css(".ink-4 .attendance")) == ["Interest in 106, 107, 108 and 111"]
}

test "nobody who declared an interest in an item can check either part of it" {
  tab = open_tab("/")
  begin_split(tab, 106, "20:40", "Water charges", "200")
  expect tab.texts(css(".interested"))
    == ["Margaret Ashby and Ife Eze declared an interest, which will stand for both parts."]
  tab.click("Save")
  for number in [106, 107] {
    for name in ["Margaret Ashby", "Ife Eze"] {
      pin(tab, number, name)
      expect tab.texts(css(".refusal p")) == ["Not pinned. {name} declared an interest in it."]
    }

    // Only Margaret Ashby left the room.
    expect tab.count(css("#minute-{number} .lane:nth-child(1) .silk")) == 0
    expect tab.count(css("#minute-{number} .lane:nth-child(5) .silk")) == 1
  }
}

test "on a phone, a long item's form fits, its refusal comes into sight, and it splits" {
  var record = sample_meeting()
  budget = copy record.entries()[4]
  record.amend_item(budget.id, Item { ..budget.item, summary: "Noted at length. ".repeat(250) })
  tab = open_book(Book(record))
  tab.resize(360, 640)
  begin_split(tab, 105, "20:30", "The precept", "300")
  expect not tab.overflows_horizontally(css(".frame"))
  tab.press_in("Second part began", "enter")
  (frame, problem) = (tab.bounding_box(css(".frame")), tab.bounding_box(css(".problem")))
  expect frame.x >= 0.0 and frame.x + frame.width <= 360.0 and frame.y + frame.height <= 640.0
  expect problem.y >= frame.y and problem.y + problem.height <= frame.y + frame.height
  tab.type("Second part began", "20:11")
  tab.click("Save")
  expect totals(tab) == even_totals and not tab.overflows_horizontally(css("html"))
}
