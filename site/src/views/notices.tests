import test_tabs { BrowserTab, css, open_tab }
import ./steps { checker, choose, is_pinned, pin, retype }

with test_tabs

const lost_108 = "The pin on minute 108 has come out, because Ife Eze left at 21:00."

fn lose_the_pin_on_108() -> BrowserTab {
  tab = open_tab("/")
  pin(tab, 108, "Ife Eze")
  retype(tab, "Ife Eze", "Left early at", "21:00")
  expect tab.is_visible(lost_108)
  tab
}

test "the notice of a lost pin stays until Undo brings the pin back" {
  tab = lose_the_pin_on_108()
  retype(tab, "minute 102", "Title", "The last minutes")
  expect tab.is_visible(lost_108)
  tab.click("Undo")
  expect tab.is_visible(lost_108)
  tab.click("Undo")
  expect checker(tab, 108) == "Ife Eze" and is_pinned(tab, 108)
  expect not tab.is_visible(lost_108)
}

test "it goes when the item is pinned to someone else" {
  tab = lose_the_pin_on_108()
  pin(tab, 108, "Dev Batra")
  expect is_pinned(tab, 108) and not tab.is_visible(lost_108)
}

test "it goes when a blank book is started" {
  tab = lose_the_pin_on_108()
  choose(tab, "Start a blank book")
  tab.click("Replace")
  expect not tab.is_visible(lost_108)
}
