// An item that has gone out keeps the number that it was sent under.
import test_tabs { BrowserTab, css, open_tab }
import ./steps {
  agree, letter, letters_due, mark_all, mark_letter, open_older, open_sent, press_ribbon, remove,
  reopen_from_a_file, retype, reword, split, stage,
}

with test_tabs

// Each minute whose margin has such a line, as in "109: Sent as 108".
fn renumbered(tab: BrowserTab) -> List<Text> {
  tab.texts(css(".minute-number")).flat_map(number => {
    tab.texts(css("#minute-{number} .margin .sent-as")).map(line => "{number}: {line}")
  })
}

fn reply_form_line(tab: BrowserTab, number: Int) -> List<Text> {
  tab.click("Record reply to minute {number}")
  lines = tab.texts(css(".frame .sent-as"))
  tab.click("Cancel")
  lines
}

const after_split: List<Text> = [
  "107: Sent as 106", "108: Sent as 107", "109: Sent as 108", "111: Sent as 110",
  "112: Sent as 111",
]

test "after a split, the margin, the reply form and the letter give the number that was sent" {
  set_time_limit(120s)
  tab = open_tab("/")
  mark_all(tab)
  split(tab, 105, "20:11", "The precept", "100")
  mark_all(tab)
  expect renumbered(tab) == after_split and letters_due(tab) == "Joan Corrigan"
  expect reply_form_line(tab, 109) == ["Sent as 108"] and reply_form_line(tab, 101).is_empty()
  expect letter(tab, "Tom Dunphy") == [
    "101 Apologies and declarations (19:00–19:05)\nCllr Batra had sent word that his train was held outside the junction.",
    "109 Geese on the mill pond (20:58–21:12)\n[Sent to you as 108]\nAfter a full and frank discussion, a working party was formed.",
  ]
  mark_letter(tab, "Tom Dunphy")
  agree(tab, 109)
  expect renumbered(tab) == after_split
  tab.reload()
  expect renumbered(tab) == after_split
  reopen_from_a_file(tab)
  expect renumbered(tab) == after_split and stage(tab, 109) == "Agreed"
}

test "the number goes with Undo, or once a changed item is sent again" {
  set_time_limit(120s)
  tab = open_tab("/")
  mark_all(tab)
  remove(tab, "minute 102")
  expect tab.texts(css("#minute-104 h3")) == ["104 Budget and precept"]
  expect renumbered(tab).has("104: Sent as 105")
  tab.click("Undo")
  expect renumbered(tab).is_empty()
  remove(tab, "minute 102")
  reword(tab, 104, "The precept rises by 3.2%.")
  expect letter(tab, "Joan Corrigan") == [
    "104 Budget and precept (19:52–20:25)\n[Sent to you as 105]\n[Changed since it was sent to you]\nThe precept rises by 3.2%.",
  ]
  mark_letter(tab, "Joan Corrigan")
  expect stage(tab, 104) == "Sent"
  expect renumbered(tab).map(line => Text(line.cut(':').0))
    == ["102", "103", "105", "106", "107", "109", "110"]
}

test "an item that changes hands loses its number, and the rest lose theirs if it's put back" {
  tab = open_sent()
  retype(tab, "the heading", "First minute number", "201")
  expect renumbered(tab).has("204: Sent as 104")
  press_ribbon(tab, 204, "Ife Eze")
  expect tab.is_visible("Take minute 204 from Dev Batra?")
  expect tab.is_visible("It’s Sent. Pinning it to Ife Eze makes it Not sent.")
  tab.click("Pin it")
  expect renumbered(tab).size == 9 and not renumbered(tab).any(it => it.starts_with("204"))
  expect letter(tab, "Dev Batra")
    == ["You no longer need to check 204 Eleven houses at Tanner’s Field."]
  retype(tab, "the heading", "First minute number", "101")
  expect renumbered(tab).is_empty()
  expect letter(tab, "Dev Batra")
    == ["You no longer need to check 104 Eleven houses at Tanner’s Field."]
}

// The page wrote this once it had letters, but before it kept the numbers that were sent.
const book_without_sent_numbers = `{"meeting":{"heading":{"council":"","title":"","first_number":1},"items":[[2,{"title":"Budget","span":{"from":1140,"to":1150},"words":300,"summary":""}],[3,{"title":"Grants","span":{"from":1150,"to":1160},"words":200,"summary":""}]],"councillors":[[1,{"name":"Ada","is_absent":false,"stepped_out":[],"withdrew_from":[],"stayed_for":[]}]],"next_id":4},"checkers":[[2,{"shared":1}],[3,{"shared":1}]],"awaits_sharing":false,"post":{"sent":[[2,{"to":1,"date":"2027-01-11","item":{"title":"Budget","span":{"from":1140,"to":1150},"words":300,"summary":""},"stage":"sent"}],[3,{"to":1,"date":"2027-01-11","item":{"title":"Grants","span":{"from":1150,"to":1160},"words":200,"summary":""},"stage":"sent"}]],"comments":[],"untold":[]},"could_be_evener":false}`

test "what an older book had already sent shows no number, until it's sent again" {
  tab = open_older(book_without_sent_numbers, each(true, false))
  tab.click("Edit the heading")
  tab.type("Council", "Much Haddling Town Council")
  tab.type("First minute number", "11")
  tab.click("Save")
  expect tab.texts(css(".stage")) == ["Sent", "Sent"] and renumbered(tab).is_empty()
  expect letter(tab, "Ada") == ["11 Budget (19:00–19:10)", "12 Grants (19:10–19:20)"]
  reword(tab, 12, "None.")
  mark_letter(tab, "Ada")
  retype(tab, "the heading", "First minute number", "21")
  expect renumbered(tab) == ["22: Sent as 12"]
}
