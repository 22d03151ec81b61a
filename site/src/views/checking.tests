// From sending the letters to the last reply, as the clerk sees it.
import test_tabs { BrowserTab, css, open_tab }
import ./steps {
  add_item, agree, awaited, checker, choose, comment, is_pinned, letter, letters_due, mark_all,
  mark_letter, open_older, open_sent, pin, query, remove, reopen_from_a_file, retype, stage, toasts,
  unpin,
}

with test_tabs

fn checkers(tab: BrowserTab) -> List<Text> { tab.texts(css(".checker")) }

const clock_item = "107 Repairs to the market clock (20:46–20:58)\nResolved: to seek three quotations. The clock remains right twice a day."

const accounts =
  "110 Accounts for payment (21:18–21:26)\nResolved: that payments of £9,416.27 be approved."

test "a letter is copied, sent and answered, and the answer is taken back" {
  tab = open_tab("/")
  expect letter(tab, "Ife Eze") == [clock_item, accounts]
  expect stage(tab, 107) == "Not sent" and stage(tab, 110) == "Not sent" and tab.is_disabled("Undo")
  expect not tab.is_visible("Record reply")
  mark_letter(tab, "Ife Eze")
  expect stage(tab, 107) == "Sent" and stage(tab, 110) == "Sent" and tab.is_visible("Record reply")
  expect tab.texts(css(".sent-on")) == ["1 Mar 2027", "1 Mar 2027"]
  expect letters_due(tab) == "Margaret Ashby, Dev Batra, Joan Corrigan, Tom Dunphy, Wilf Garrick"
  agree(tab, 107)
  expect tab.is_visible("1 of 10 items agreed")
  expect awaited(tab) == ["Ife Eze on 110, sent 1 Mar 2027"]
    and letter(tab, "Ife Eze") == [accounts]
  tab.click("Record reply to minute 107")
  tab.click("Take the reply back")
  expect stage(tab, 107) == "Sent" and tab.is_visible("0 of 10 items agreed")
}

test "a queried item is changed, sent again and agreed" {
  tab = open_sent()
  before = checkers(tab)
  query(tab, 110, " ")
  expect tab.is_visible("A query needs a comment.") and stage(tab, 110) == "Sent"
  tab.type("Comment", "The total was £9,461.27")
  tab.click("Save")
  retype(tab, "minute 110", "Words", "500")
  tab.click("Share out again")
  expect checkers(tab) == before and tab.texts(css(".ink-4 .words")) == ["860"]
  expect stage(tab, 110) == "Changed" and comment(tab, 110) == "Ife Eze: The total was £9,461.27"
  expect not tab.is_visible("Record reply to minute 110") and letters_due(tab) == "Ife Eze"
  mark_letter(tab, "Ife Eze")
  expect comment(tab, 110) != ""
  agree(tab, 110)
  expect stage(tab, 110) == "Agreed" and comment(tab, 110) == ""
}

test "an agreed item leaves a checker who turns out to have left" {
  tab = open_sent()
  for number in [101, 108] { agree(tab, number) }
  var expected = checkers(tab)
  expected[7] = "Wilf Garrick"
  retype(tab, "Tom Dunphy", "Left early at", "21:00")
  expect checkers(tab) == expected and tab.texts(css(".ink-5 .words")) == ["1,030"]
  expect stage(tab, 108) == "Not sent" and stage(tab, 101) == "Agreed"
  expect toasts(tab)
    == ["The checker who was sent minute 108 no longer has it, because Tom Dunphy left at 21:00."]
  if each(true, false) {
    tab.click("Undo")
    expect checker(tab, 108) == "Tom Dunphy" and stage(tab, 108) == "Agreed"
    expect letters_due(tab) == "None" and toasts(tab).is_empty()
  } else {
    expect letter(tab, "Tom Dunphy") == ["You no longer need to check 108 Geese on the mill pond."]
    retype(tab, "Tom Dunphy", "Left early at", "")
    expect checker(tab, 108) == "Tom Dunphy" and stage(tab, 108) == "Not sent"
    expect letter(tab, "Tom Dunphy") == [
      "108 Geese on the mill pond (20:58–21:12)\nAfter a full and frank discussion, a working party was formed.",
    ]
  }
}

test "a correction moves only what hasn't gone out" {
  tab = open_tab("/")
  mark_letter(tab, "Margaret Ashby")
  retype(tab, "Tom Dunphy", "Left early at", "21:00")
  expect tab.texts(css(".ink-0 .numbers")) == ["102, 103"]
  expect checker(tab, 105) == "Tom Dunphy" and checker(tab, 104) == "Joan Corrigan"
  expect tab.texts(css(".words")).sorted() == ["560", "590", "630", "640", "710", "760"]
  for name in tab.texts(css(".name")) {
    expect not letter(tab, name).any(it => it.contains("You no longer need to check"))
  }
}

test "an agreed item is pinned to its checker, and then to someone else" {
  tab = open_sent()
  agree(tab, 104)
  pin(tab, 104, "Tom Dunphy")
  expect tab.count(css(".refusal")) == 1 and stage(tab, 104) == "Agreed"
  pin(tab, 104, "Dev Batra")
  expect is_pinned(tab, 104) and stage(tab, 104) == "Agreed"
  unpin(tab, 104)
  expect stage(tab, 104) == "Agreed"
  pin(tab, 104, "Ife Eze")
  expect stage(tab, 104) == "Not sent"
  expect letter(tab, "Dev Batra")
    == ["You no longer need to check 104 Eleven houses at Tanner’s Field."]
  mark_all(tab)
  expect letters_due(tab) == "Dev Batra"
  mark_letter(tab, "Dev Batra")
  tab.click("Letter to Dev Batra")
  expect tab.has_text(css("pre"), "There’s nothing for you to check.")
}

test "items are retimed, renumbered, removed and added" {
  tab = open_sent()
  agree(tab, 111)
  retype(tab, "minute 111", "Ended", "21:31")
  retype(tab, "the heading", "First minute number", "201")
  expect stage(tab, 211) == "Agreed"
  var expected = checkers(tab)
  _ = expected.remove(1)
  remove(tab, "minute 202")
  expect checkers(tab) == expected
  expect letter(tab, "Margaret Ashby").last()
    == "You no longer need to check “Minutes of the December meeting”."
  add_item(tab, "Bins", "21:31", "21:35", 200)
  expect checker(tab, 211) == "Margaret Ashby" and stage(tab, 211) == "Not sent"
  expect tab.texts(css(".ink-0 .words")) == ["740"]
}

fn expect_the_query(tab: BrowserTab) {
  for is_printing in [true, false] {
    tab.set_printing(is_printing)
    expect tab.texts(css(".stage")).filter(it => it.lower_ascii() == "sent").size == 9
    expect stage(tab, 110).lower_ascii() == "queried"
    expect tab.texts(css(".sent-on")).filter(it => it.ends_with("1 Mar 2027")).size == 10
    expect comment(tab, 110) == "Ife Eze: The total was £9,461.27"
    for shown in [".stage", ".sent-on", ".comment"] {
      expect tab.is_visible(css("#minute-110 {shown}"))
    }

    expect tab.is_visible("Record reply") == not is_printing
  }
}

test "stages, dates and comments outlast a reload and a file, but not the meeting" {
  set_time_limit(120s)
  tab = open_sent()
  query(tab, 110, "The total was £9,461.27")
  tab.reload()
  expect_the_query(tab)
  reopen_from_a_file(tab)
  expect_the_query(tab)
  tab.resize(360, 800)
  expect not tab.overflows_horizontally(css("html"))
  choose(tab, "Start the next meeting")
  tab.click("Replace")
  expect letters_due(tab) == "None" and tab.texts(css(".awaited")) == ["Nobody"]
}

// The page wrote this before it had letters.
const book_without_letters = `{"meeting":{"heading":{"council":"","title":"","first_number":1},"items":[[3,{"title":"Budget","span":{"from":1140,"to":1150},"words":300,"summary":""}],[4,{"title":"Grants","span":{"from":1150,"to":1160},"words":200,"summary":""}],[5,{"title":"Rents","span":{"from":1160,"to":1170},"words":100,"summary":""}]],"councillors":[[1,{"name":"Ada","is_absent":false,"stepped_out":[],"withdrew_from":[],"stayed_for":[]}],[2,{"name":"Bo","is_absent":false,"arrived":1145,"stepped_out":[],"withdrew_from":[],"stayed_for":[]}]],"next_id":6},"checkers":[[3,{"shared":1}],[4,{"pinned":1}],[5,{"shared":2}]],"awaits_sharing":true}`

test "an older book opens with its checkers and pins, and everything Not sent" {
  tab = open_older(book_without_letters, each(true, false))
  expect checkers(tab) == ["Ada", "Ada", "Bo"] and is_pinned(tab, 2) and not is_pinned(tab, 1)
  expect tab.texts(css(".stage")) == ["Not sent", "Not sent", "Not sent"]
}
