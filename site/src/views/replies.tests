import test_tabs { css, open_tab, wait }
import ../rules/helpers { correct, sent_sample, tuesday }
import ./steps { agree, awaited, letters_due, mark_all, mark_letter, open_book, pin, query, retype }

with test_tabs

test "the left page has what's agreed, due, awaited and queried" {
  tab = open_tab("/")
  mark_all(tab)
  agree(tab, 105)
  agree(tab, 106)
  query(tab, 103, "Five spoke.")
  retype(tab, "minute 107", "Words", "361")
  retype(tab, "minute 111", "Words", "151")
  wait(24h)
  mark_letter(tab, "Ife Eze")
  pin(tab, 104, "Joan Corrigan")
  expect tab.is_visible("2 of 10 items agreed")
  expect letters_due(tab) == "Dev Batra, Joan Corrigan, Wilf Garrick"
  expect tab.count(css(".letter", text: "Letter due")) == 3
  expect awaited(tab) == [
    "Margaret Ashby on 102, sent 1 Mar 2027",
    "Tom Dunphy on 101 and 108, sent 1 Mar 2027",
    "Ife Eze on 110, sent 1 Mar 2027",
    "Ife Eze on 107, sent 2 Mar 2027",
  ]
  expect tab.texts(css(".queried p")) == ["103 Public questions"]
}

test "a letter can still be due once every item has been removed" {
  var book = sent_sample()
  correct(edit book, it => for id in it.items.keys() { it.remove_item(id) })
  for who in book.meeting.councillors.keys()[1..] { book.mark_sent(:letter(who), tuesday) }
  tab = open_book(book)
  expect tab.is_visible("0 of 0 items agreed") and letters_due(tab) == "Margaret Ashby"
}
