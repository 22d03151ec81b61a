import test_tabs { BrowserTab, css, open_tab }
import ../rules/eligibility { may_check }
import ../rules/helpers { correct_item, numbered, sent_sample }
import ../rules/post { Stage }
import ./steps {
  agree, checker, elsewhere, is_pinned, letter, mark_all, open_book, pin, press_ribbon, saved_book,
  saved_text, stage,
}

with test_tabs

// Reads one councillor's ribbon back from the page, as in "in 12, out 7, in 14".
fn drawn(tab: BrowserTab, row: Str, lane: Int) -> Text {
  pieces = "{row} .lane:nth-child({lane}) > :is(.silk, .gap)"
  var parts = List<Text>()
  for at in 1..=tab.count(css(pieces)) {
    piece = css("{pieces}:nth-child({at})")
    minutes = (tab.attribute(piece, "style") else "").replace("flex-grow:", "").replace(";", "")
    is_in = (tab.attribute(piece, "class") else "").contains("silk")
    parts.push("{if is_in { "in" } else { "out" }} {minutes.trim()}")
  }

  parts.join(", ")
}

test "each ribbon breaks just where its councillor was out" {
  tab = open_tab("/")
  expect tab.texts(css(".head")) == ["Ashby", "Batra", "Corrigan", "Dunphy", "Eze", "Garrick"]
  expect drawn(tab, "#minute-103", 2) == "out 8, in 10"
  expect drawn(tab, "#minute-104", 4) == "out 24"
  expect drawn(tab, "#minute-105", 6) == "in 12, out 7, in 14"
  expect drawn(tab, ".pause", 1) == "in 10"
  expect drawn(tab, "#minute-107", 3) == "in 6, out 6"
  expect tab.count(css(".tail")) == 5 and tab.count(css(".lane:nth-child(3) .tail")) == 0
}

test "an interest is marked, and breaks the ribbon only of someone who withdrew" {
  tab = open_tab("/")
  expect drawn(tab, "#minute-106", 1) == "out 11" and drawn(tab, "#minute-106", 5) == "in 11"
  expect tab.count(css("#minute-106 .interest")) == 2
  expect tab.texts(css("#minute-106 .notes")) == [
    "Margaret Ashby declared an interest and withdrew. Ife Eze declared an interest and stayed.",
  ]
}

test "the seal is on the checker's ribbon" {
  tab = open_tab("/")
  expect tab.texts(css("#minute-105 .checker")) == ["Joan Corrigan"]
  expect tab.count(css("#minute-105 .lane:nth-child(3) .seal")) == 1
  expect tab.count(css(".minute .seal")) == 10
}

test "comings and goings are noted under the item that they interrupted" {
  tab = open_tab("/")
  expect tab.texts(css("#minute-103 .notes")) == ["Dev Batra arrived at 19:18."]
  expect tab.texts(css("#minute-105 .notes")) == ["Wilf Garrick stepped out from 20:04 to 20:11."]
  expect tab.texts(css("#minute-107 .notes")) == ["Joan Corrigan left at 20:52."]
  expect tab.is_visible("Between items, 20:25–20:35")
    and tab.is_visible("The meeting closed at 21:30.")
}

fn open_agreed() -> BrowserTab {
  tab = open_tab("/")
  mark_all(tab)
  agree(tab, 104)
  tab
}

const question = "Take minute 104 from Dev Batra?"

test "a press that would take an agreed item asks first, and declining changes nothing" {
  tab = open_agreed()
  before = saved_text(tab)
  press_ribbon(tab, 104, "Ife Eze")
  expect saved_text(tab) == before and tab.is_visible(question)
  expect tab.is_visible("It’s Agreed. Pinning it to Ife Eze makes it Not sent.")
  if each(true, false) { tab.click("Cancel") } else { tab.press("escape") }
  expect saved_text(tab) == before and not tab.is_visible(question)
  expect checker(tab, 104) == "Dev Batra"
    and stage(tab, 104) == "Agreed"
    and not is_pinned(tab, 104)
  tab.click("Undo")
  expect stage(tab, 104) == "Sent"
}

test "accepting pins it, and its old checker is due to be told" {
  tab = open_agreed()
  press_ribbon(tab, 104, "Ife Eze")
  tab.click("Pin it")
  expect checker(tab, 104) == "Ife Eze" and stage(tab, 104) == "Not sent" and is_pinned(tab, 104)
  expect letter(tab, "Dev Batra")
    == ["You no longer need to check 104 Eleven houses at Tanner’s Field."]
  tab.click("Undo")
  expect checker(tab, 104) == "Dev Batra" and stage(tab, 104) == "Agreed"
}

test "no pin is made if another tab changes the book while the question is open" {
  tab = open_agreed()
  press_ribbon(tab, 104, "Ife Eze")
  elsewhere(tab, each(true, false), other => agree(other, 101))
  before = saved_text(tab)
  tab.click("Pin it")
  expect saved_text(tab) == before and checker(tab, 104) == "Dev Batra"
  expect tab.is_visible("Another tab has changed the book. Look at it, and try again.")
}

test "a press doesn't take an item that this tab hadn't heard was sent" {
  tab = open_tab("/")
  elsewhere(tab, false, other => mark_all(other))
  before = saved_text(tab)
  press_ribbon(tab, 104, "Ife Eze")
  expect saved_text(tab) == before and stage(tab, 104) == "Sent" and not tab.is_visible(question)
}

test "a refused pin, a pin to its own checker, unpinning and the margin's menu don't ask" {
  tab = open_agreed()
  press_ribbon(tab, 104, "Tom Dunphy")
  expect tab.texts(css(".refusal p")) == ["Not pinned. Tom Dunphy declared an interest in it."]
  for is_pinning in [true, false] {
    expect not tab.is_visible(question)
    press_ribbon(tab, 104, "Dev Batra")
    expect is_pinned(tab, 104) == is_pinning and stage(tab, 104) == "Agreed"
  }

  pin(tab, 104, "Ife Eze")
  expect checker(tab, 104) == "Ife Eze" and not tab.is_visible(question)
  press_ribbon(tab, 104, "Joan Corrigan")
  expect checker(tab, 104) == "Joan Corrigan"
}

test "no single press on a ribbon takes an item that has gone out, at any stage" {
  set_time_limit(5m)
  var book = sent_sample()
  book.record_reply(numbered(103), :agreed)
  book.record_reply(numbered(105), :queried("Too much."))
  correct_item(edit book, numbered(106), it => it.words += 1)
  _ = book.pin(numbered(110), helpers.ashby)
  numbers = [101, 103, 105, 106, 110]
  expect Set.of(numbers.map(it => book.post.stage(numbered(it)))) == Set.of(Stage.all)
  number = each(numbers)
  id = numbered(number)
  holder = book.checkers[id].who() else panic("it has a checker")
  if each(true, false) { _ = book.pin(id, holder) } else { book.unpin(id) }
  tab = open_book(book)
  for seat in book.meeting.seats() {
    press_ribbon(tab, number, seat.councillor.name)
    expect saved_book(tab).post.sent == book.post.sent
    would_take =
      book.post.sent.has(id) and seat.id != holder and may_check(book.meeting, seat.id, id)
    expect tab.is_visible("Pin it") == would_take
    if would_take {
      expect tab.is_visible("Take minute {number} from {book.meeting.councillors[holder].name}?")
      expect tab.has_text(css("dialog[open]"), "It’s {book.post.stage(id).label}.")
      tab.click("Cancel")
      expect saved_book(tab) == book and tab.is_disabled("Undo")
    } else if tab.is_enabled("Undo") {
      tab.click("Undo")
    }
  }
}
