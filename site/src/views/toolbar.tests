import json
import test_tabs { BrowserTab, css, open_tab }
import time
import ../rules/book { Book }
import ../rules/helpers { random_meeting }
import ../rules/meeting { Heading, Meeting }
import ../rules/sample { sample_meeting }
import ./steps {
  add_item, checker, choose, comment, is_pinned, letters_due, open_book, open_file, pin, retype,
  saved_book, stage,
}

with test_tabs

test "a clerk enters a meeting of her own, from a blank book" {
  tab = open_tab("/")
  choose(tab, "Start a blank book")
  expect tab.count(css(".minute")) == 0 and tab.has_text(css(".register"), "Nobody is here yet.")
  tab.click("Edit the heading")
  tab.type("Council", "Little Snoring")
  tab.type("Date", "2027-03-01")
  tab.type("First minute number", "7")
  tab.click("Save")
  expect tab.is_visible("Little Snoring") and tab.is_visible("Monday 1 March 2027")

  add_item(tab, "Bins", "23:00", "23:30", 100)
  add_item(tab, "Bells", "23:30", "00:10", 200)
  add_item(tab, "Budget", "00:10", "00:40", 300)
  expect tab.count(css(".stamp")) == 3
  tab.click("Add councillors")
  tab.paste("Names", "Ada Pike\nBo Quill\n")
  tab.click("Save")
  expect tab.texts(css(".words")) == ["300", "300"]
  expect checker(tab, 7) == checker(tab, 8) and checker(tab, 8) != checker(tab, 9)
}

test "the next meeting keeps the councillors and the numbering, but no attendance or pins" {
  tab = open_tab("/")
  pin(tab, 101, "Ife Eze")
  choose(tab, "Start the next meeting")
  add_item(tab, "Apologies", "19:00", "19:05", 50)
  expect tab.texts(css(".minute h3")) == ["112 Apologies"] and not is_pinned(tab, 112)
  expect tab.count(css(".attendance", text: "Present throughout")) == 6
}

test "her own work is replaced only if she agrees, and Undo brings it back" {
  tab = open_tab("/")
  add_item(tab, "Staffing", "21:30", "21:40", 50)
  choose(tab, "Start a blank book")
  tab.click("Cancel")
  expect tab.count(css(".minute")) == 12
  choose(tab, "Show the sample meeting")
  tab.click("Replace")
  expect tab.count(css(".minute")) == 11
  tab.click("Undo")
  expect tab.count(css(".minute")) == 12
}

test "a heading is her work too" {
  tab = open_tab("/")
  choose(tab, "Start a blank book")
  retype(tab, "the heading", "Council", "Little Snoring")
  choose(tab, "Show the sample meeting")
  expect tab.is_visible("Replace this meeting?")
}

test "she's asked about a book with anything at all in it, and not about a blank one" {
  var record = random_meeting(1, each(0, 1), each(0, 1))
  record.heading = each(
    Heading {},
    Heading { council: "Little Snoring" },
    Heading { title: "Annual meeting" },
    Heading { date: time.Date.of(2027, 3, 1) },
    Heading { first_number: 7 },
  )

  tab = open_book(Book(record))
  choose(tab, "Show the sample meeting")
  is_blank = record == Meeting()
  expect tab.is_visible("Replace this meeting?") == not is_blank
  expect (saved_book(tab).meeting == record) == not is_blank
}

test "a book that's saved to a file opens in another browser, with its pins" {
  tab = open_tab("/")
  pin(tab, 105, "Ife Eze")
  choose(tab, "Save to a file")
  [saved] = tab.downloads() else panic("there should be one download")
  expect saved.name == "minutes-2027-01-05.json"

  other = open_tab("/", browser: "other")
  open_file(other, saved.text())
  expect checker(other, 105) == "Ife Eze" and is_pinned(other, 105)
}

// The page saved this in January 2027. It's the sample after sending, two replies, a rewording, a
// pin and a removal.
const answered_sample: [u8] = embed "answered_sample.json"

test "a file with letters and replies opens as it was, and is saved again byte for byte" {
  tab = open_tab("/")
  open_file(tab, answered_sample.utf8_lossy())
  expect tab.is_visible("1 of 9 items agreed")
  expect checker(tab, 103) == "Ife Eze" and is_pinned(tab, 103) and stage(tab, 103) == "Not sent"
  expect stage(tab, 104) == "Changed" and tab.texts(css("#minute-104 .sent-as")) == ["Sent as 105"]
  expect stage(tab, 109) == "Queried" and comment(tab, 109) == "Ife Eze: Too much."
  expect letters_due(tab) == "Margaret Ashby, Dev Batra, Joan Corrigan, Ife Eze"
  choose(tab, "Save to a file")
  expect tab.downloads()[0].body == answered_sample
}

test "any other file is refused, and the book stays" {
  tab = open_tab("/")
  open_file(tab, "[]")
  expect tab.is_visible("That file isn’t a minute book, or it has been damaged.")
  expect tab.count(css(".minute")) == 11
}

fn open_edited_sample(from: Str, to: Str) -> BrowserTab {
  text = json.encode(Book(sample_meeting()))
  expect text.contains(from)
  tab = open_tab("/")
  open_file(tab, text.replace(from, to))
  tab
}

test "a file that's less even than it says is shared out again, with a notice" {
  // This gives Dev Batra's only item to Joan Corrigan.
  tab = open_edited_sample(`[4,{"shared":13}]`, `[4,{"shared":14}]`)
  expect tab.is_visible("This is as even as attendance permits.")
  expect tab.texts(css(".words")).sorted() == ["560", "590", "630", "640", "710", "760"]
  expect tab.is_visible("That file’s reading isn’t even, so opening it shares it out again.")
}

test "a file with a record that the page couldn't have made is refused" {
  (from, to) = each(
    (`"arrived"`, `"arived"`),
    (`"stayed_for":[9]`, `"stayed_for":[9,18]`),
    ("Ife Eze", "dev batra"),
    ("Ife Eze", " "),
    (`"next_id":18`, `"next_id":9223372036854775807`),
  )

  tab = open_edited_sample(from, to)
  expect tab.is_visible("That file isn’t a minute book, or it has been damaged.")
  expect tab.is_disabled("Undo")
}

// test/browser.mjs presses Print itself, and checks that the ribbons' ink reaches the paper.
test "the printed book has the checkers, the mark for nobody, and the breaks in the ribbons" {
  tab = open_tab("/")
  pin(tab, 105, "Ife Eze")
  pin(tab, 103, "Dev Batra")
  screen_only = ["Print", "Add an item", "Split in two", "Not pinned."]
  for text in screen_only { expect tab.is_visible(text) }

  tab.resize(each(718, 484), 1000)  // These are the widths of A4 and A5, inside their margins.
  tab.set_printing(true)
  for text in screen_only { expect not tab.is_visible(text) }

  expect tab.texts(css(".checker")) == [
    "Tom Dunphy", "Margaret Ashby", "Margaret Ashby", "Dev Batra", "Ife Eze", "Wilf Garrick",
    "Ife Eze", "Tom Dunphy", "Nobody eligible", "Ife Eze", "Wilf Garrick",
  ]
  expect tab.is_visible("Nobody is eligible to check minute 109.")
  expect tab.texts(css(".head")) == ["Ashby", "Batra", "Corrigan", "Dunphy", "Eze", "Garrick"]
  expect not tab.overflows_horizontally(css("html"))

  // Wilf Garrick heard 12 minutes of the budget, was out for 7, and heard the last 14.
  row = tab.bounding_box(css("#minute-105"))
  ends = tab.bounding_boxes(css("#minute-105 .lane:nth-child(6) .silk"))
    .flat_map(it => [it.y, it.y + it.height])
  expect ends.map(y => ((y - row.y) / row.height * 33.0).round()) == [0.0, 12.0, 19.0, 33.0]
}
