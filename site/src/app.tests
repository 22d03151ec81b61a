import json
import test_tabs { BrowserTab, css, open_tab }
import ./rules/book { Book }
import ./rules/clock { Span }
import ./rules/meeting { Councillor, Item }
import ./rules/sample { sample_meeting }
import ./views/steps { agree, checker, elsewhere, is_pinned, open_file, pin, retype, stage }

with test_tabs

test "the sample opens with a checker in the margin of each item" {
  tab = open_tab("/")
  expect tab.is_visible("Ordinary meeting, Tuesday 5 January 2027")
  expect tab.texts(css("#minute-105 h3")) == ["105 Budget and precept"]
  expect tab.texts(css("#minute-105 .particulars")) == ["19:52–20:25 · 760 words"]
  expect tab.count(css(".minute")) == 11 and tab.count(css(".checker")) == 11
  expect tab.texts(css("#minute-109 .checker")) == ["Nobody eligible"]
  expect tab.count(css(".stamp")) == 1
}

test "the example in README.md works as it's shown" {
  tab = open_tab("/")
  pin(tab, 105, "Wilf Garrick")
  expect tab.texts(css(".refusal p"))
    == ["Not pinned. Wilf Garrick was out of the room from 20:04 to 20:11."]
  pin(tab, 105, "Ife Eze")
  expect tab.texts(css(".ink-4 .words")) == ["1,400"]
  tab.click("Share out the rest")
  expect tab.texts(css(".ink-4 :is(.numbers, .words)")) == ["105", "760"]
  tab.click(css(".ink-4 .letter", text: "Letter due"))
  tab.click("Copy for an email")
  tab.click("Mark as sent")
  expect stage(tab, 105) == "Sent"
  agree(tab, 105)
  expect tab.is_visible("1 of 10 items agreed")
}

test "Undo takes back one change at a time, and a refusal isn't a change" {
  tab = open_tab("/")
  at_first = tab.texts(css(".checker"))
  pin(tab, 105, "Ife Eze")
  pinned = tab.texts(css(".checker"))
  tab.click("Share out the rest")
  pin(tab, 101, "Dev Batra")
  tab.click("Undo")
  expect tab.texts(css(".checker")) == pinned and tab.count(css(".refusal")) == 0
  tab.press("ctrl+z")
  expect tab.texts(css(".checker")) == at_first and tab.is_disabled("Undo")
  tab.click("Redo")
  expect tab.texts(css(".checker")) == pinned and is_pinned(tab, 105)
}

test "two tabs keep each other's pins, and neither can undo the other's work" {
  (one, other) = (open_tab("/"), open_tab("/"))
  pin(one, 105, "Ife Eze")
  pin(other, 104, "Wilf Garrick")
  for tab in [one, other] {
    expect checker(tab, 105) == "Ife Eze" and checker(tab, 104) == "Wilf Garrick"
  }

  expect one.is_disabled("Undo") and not other.is_disabled("Undo")
}

test "Undo and Redo don't erase a pin that this tab hasn't heard of" {
  tab = open_tab("/")
  pin(tab, 105, "Ife Eze")
  pin(tab, 101, "Ife Eze")
  tab.click("Undo")
  elsewhere(tab, false, other => pin(other, 104, "Wilf Garrick"))
  tab.click(each("Undo", "Redo"))
  expect is_pinned(tab, 104) and is_pinned(tab, 105) and not is_pinned(tab, 101)
}

test "work that this tab hasn't heard of isn't replaced without asking" {
  tab = open_tab("/")
  elsewhere(tab, false, other => retype(other, "the heading", "Council", "Little Snoring"))
  tab.click("Start your own")
  expect tab.is_visible("Replace this meeting?")
  tab.click("Cancel")
  expect tab.is_visible("Little Snoring")
}

// The sample, grown to 16 councillors and 30 items.
fn open_large_meeting() -> BrowserTab {
  var meeting = sample_meeting()
  for surname in "Hale Iqbal Jory Kemp Lyle Moss Nuttall Okoro Pym Featherstonehaugh".words() {
    meeting.add_councillor(Councillor { name: "Alex {surname}" })
  }

  for n in 0..19 {
    span = Span { from: clock.at(21, 30) + n, to: clock.at(21, 31) + n }
    meeting.add_item(Item { title: "Other business", span, words: 100 + 23 * n })
  }

  tab = open_tab("/")
  open_file(tab, json.encode(Book(meeting)))
  tab
}

test "a large meeting isn't called as even as possible, and still fits a phone" {
  set_time_limit(120s)
  tab = open_large_meeting()
  expect tab.is_visible("This is the most even sharing found. There are too many to try them all.")
  expect tab.count(css(".signature")) == 30
  tab.resize(360, 800)
  expect not tab.overflows_horizontally(css("html"))
}

test "pressing and typing at random breaks nothing" {
  set_time_limit(480s)
  tab = open_tab("/")
  tab.run_random_steps(120)
  expect tab.count(css(".checker")) == tab.count(css(".minute"))
}

test "while a change can't be stored, the browser asks before it's lost" {
  tab = open_tab("/")
  tab.set_storage_full(true)
  pin(tab, 105, "Ife Eze")
  is_full = each(true, false)
  tab.set_storage_full(is_full)
  pin(tab, 104, "Ife Eze")
  tab.reload()
  expect tab.browser_messages().has("Leave site?") == is_full
  expect is_pinned(tab, 105) == not is_full
}
