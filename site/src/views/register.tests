import test_tabs { css, open_tab }
import ../rules/helpers { sent_sample }
import ./steps { checker, is_pinned, open_book, pin, ribbon }

with test_tabs

test "the register has each councillor's attendance and reading" {
  tab = open_tab("/")
  expect tab.texts(css(".attendance")) == [
    "Interest in 106 and 109",
    "Arrived 19:18 · Interest in 109",
    "Left 20:52",
    "Interest in 104 and 109",
    "Interest in 106 and 109",
    "Out 20:04–20:11 · Interest in 109",
  ]
  expect tab.texts(css(".numbers"))
    == ["102, 103", "104", "105", "101, 108", "107, 110", "106, 111"]
  words = [90 + 540, 710, 760, 120 + 470, 360 + 280, 410 + 150]
  expect tab.texts(css(".words")) == words.map(count => "{count}")
  expect tab.attribute(css(".ink-1 meter"), "value") == "710"
  expect tab.attribute(css(".ink-1 meter"), "max") == "760"
  expect tab.is_visible("This is as even as attendance permits.")
  expect tab.is_visible("Nobody is eligible to check minute 109.")
}

test "sharing out the rest leaves the pins, and relieves whoever has them" {
  tab = open_tab("/")
  pin(tab, 104, "Ife Eze")
  pin(tab, 105, "Ife Eze")
  expect tab.texts(css(".words")) == ["630", "0", "0", "590", "2,110", "560"]
  expect tab.is_visible("The pins have changed since this was shared out.")
  tab.click("Share out the rest")
  for number in [104, 105] {
    expect checker(tab, number) == "Ife Eze" and is_pinned(tab, number)
  }

  // The other five get 470, 360 + 120, 410 + 90, 540 and 280 + 150.
  expect tab.texts(css(".words")).sorted() == ["1,470", "430", "470", "480", "500", "540"]
  expect tab.is_visible("This is as even as attendance and the pins permit.")
}

test "sharing out again moves only what needs to move" {
  tab = open_tab("/")
  before = tab.texts(css(".checker"))
  tab.click("Share out again")
  expect tab.is_visible("Nothing needed to move.") and tab.texts(css(".checker")) == before
  tab.double_click(ribbon(105, "Margaret Ashby"))
  tab.click("Share out again")
  expect tab.is_visible("1 item changed hands.") and tab.texts(css(".checker")) == before
}

test "the verdict says that what has gone out stays put" {
  tab = open_book(sent_sample())
  expect tab.is_visible("This is as even as attendance and what has gone out permit.")
  pin(tab, 104, "Ife Eze")
  tab.click("Share out the rest")
  expect tab.texts(css(".words")) == ["630", "0", "760", "590", "1,350", "560"]
  expect tab.is_visible("This is as even as attendance, the pins and what has gone out permit.")
}
