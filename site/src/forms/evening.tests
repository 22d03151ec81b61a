// In an evening meeting, a time such as 10:15 is as likely to mean the night as the morning.
import test_tabs { BrowserTab, css, open_tab }
import ../rules/book { Book }
import ../rules/helpers { item }
import ../rules/meeting { Councillor, Meeting }
import ../views/steps {
  add_item, begin_item, checker, choose, elsewhere, open_book, pin, retype, saved_text,
}

with test_tabs

fn expect_both_ways(tab: BrowserTab, night: Str, day: Str) {
  expect tab.texts(css(".problem"))
    == ["This is an evening meeting. Type {night} for the night, or {day} for the day."]
}

test "an item at 10:05 in an evening meeting isn't put in the morning" {
  tab = open_tab("/")
  tab.click("Edit minute 111")
  tab.type("Began", "10:05")
  tab.type("Ended", "10:15")
  tab.click("Save")
  expect_both_ways(tab, "22:05", "10:05am")
  expect tab.value("Began") == "10:05" and tab.value("Ended") == "10:15"
  expect saved_text(tab) is none and tab.is_disabled("Undo")

  tab.type("Began", "22:05")
  tab.type("Ended", "22:15")
  tab.click("Save")
  expect tab.texts(css("#minute-111 .particulars")) == ["22:05–22:15 · 150 words"]
  pin(tab, 111, "Joan Corrigan")
  expect tab.texts(css(".refusal p")) == ["Not pinned. Joan Corrigan left at 20:52."]
}

test "a time out at 10:05 in an evening meeting isn't put in the morning" {
  tab = open_tab("/")
  retype(tab, "minute 111", "Ended", "22:30")
  expect checker(tab, 111) == "Wilf Garrick"
  tab.click("Edit Wilf Garrick")
  tab.type("Stepped out at", "10:05")
  tab.type("Came back at", "10:15")
  tab.click("Save")
  expect_both_ways(tab, "22:05", "10:05am")

  tab.type("Stepped out at", "22:05")
  tab.type("Came back at", "22:15")
  tab.click("Save")
  expect tab.texts(css(".ink-5 .attendance")) == ["Out 22:05–22:15 · Interest in 109"]
  expect checker(tab, 111) != "Wilf Garrick"
}

test "12:15 in an evening meeting may be just after midnight, or just after noon" {
  tab = open_tab("/")
  retype(tab, "Joan Corrigan", "Left early at", "12:15")
  expect_both_ways(tab, "00:15", "12:15pm")
}

test "a morning time can be given with its am, and then stays until it's changed" {
  tab = open_tab("/")
  retype(tab, "Dev Batra", "Arrived late at", "10:05am")
  expect tab.texts(css(".person .query")) == ["Outside the meeting’s hours: 10:05"]
  retype(tab, "Dev Batra", "Name", "Devendra Batra")
  expect tab.texts(css(".ink-1 .attendance")) == ["Arrived 10:05 · Interest in 109"]
  retype(tab, "Devendra Batra", "Arrived late at", "10:06")
  expect_both_ways(tab, "22:06", "10:06am")
}

test "an evening meeting is one that begins at 17:00 or later" {
  began = each("16:59", "17:00")
  var record = Meeting()
  record.add_item(item("Bins", began, "18:00"))
  record.add_councillor(Councillor { name: "Ada" })
  tab = open_book(Book(record))
  retype(tab, "Ada", "Arrived late at", "10:15")
  if began == "16:59" {
    expect tab.texts(css(".person .query")) == ["Outside the meeting’s hours: 10:15"]
  } else {
    expect_both_ways(tab, "22:15", "10:15am")
  }
}

test "a blank book takes a morning meeting's times as they're typed" {
  tab = open_tab("/")
  choose(tab, "Start a blank book")
  for (from, to) in [("10:00", "10:30"), ("10:30", "12:15")] { add_item(tab, "Bins", from, to, 50) }

  expect tab.texts(css(".particulars")) == ["10:00–10:30 · 50 words", "10:30–12:15 · 50 words"]
}

test "it goes by the book as it's saved, which another tab may have made an evening meeting" {
  tab = open_book(Book(Meeting()))
  begin_item(tab, "Bins", "10:05", "10:15", 50)
  elsewhere(tab, each(true, false), other => add_item(other, "Bins", "19:00", "19:30", 50))
  tab.click(each("Save", "Save and add another"))
  expect_both_ways(tab, "22:05", "10:05am")
}

test "every field for a time asks which half of the day is meant" {
  tab = open_tab("/")
  for (what, field) in [
    ("minute 101", "Began"),
    ("minute 111", "Ended"),
    ("Wilf Garrick", "Arrived late at"),
    ("Dev Batra", "Left early at"),
    ("Wilf Garrick", "Stepped out at"),
    ("Wilf Garrick", "Came back at"),
  ] {
    retype(tab, what, field, "11:40")
    expect_both_ways(tab, "23:40", "11:40am")
    expect tab.value(field) == "11:40" and saved_text(tab) is none
    tab.click("Cancel")
  }
}

test "a time out that moves up a row isn't newly typed, but its time in another field is" {
  tab = open_tab("/")
  tab.click("Edit Wilf Garrick")
  tab.click("Add a time out of the room")
  tab.type(css("#stepped-out-1"), "10:05am")
  tab.type(css("#came-back-1"), "10:15am")
  tab.click("Save")

  tab.click("Edit Wilf Garrick")
  tab.type(css("#stepped-out-0"), "10:05")
  tab.click("Save")
  expect_both_ways(tab, "22:05", "10:05am")
  tab.click("Remove time out 1")
  tab.click("Save")
  expect tab.texts(css(".ink-5 .attendance")) == ["Out 10:05–10:15 · Interest in 109"]
}
