// Steps and questions that the page tests share.
import json
import test_tabs { BrowserTab, css, open_tab }
import ../rules/book { Book }
import ../rules/sample { sample_meeting }

pub fn checker(tab: BrowserTab, number: Int) -> Text {
  tab.texts(css("#minute-{number} .checker")).join("")
}

pub fn stage(tab: BrowserTab, number: Int) -> Text {
  tab.texts(css("#minute-{number} .stage")).join("")
}

pub fn mark_all(tab: BrowserTab) {
  tab.click("Covering note")
  tab.click("Mark all as sent")
}

pub fn mark_letter(tab: BrowserTab, name: Str) {
  tab.click("Letter to {name}")
  tab.click("Mark as sent")
}

// The paragraphs of a letter that follow its heading and greeting.
pub fn letter(tab: BrowserTab, name: Str) -> List<Text> {
  tab.click("Letter to {name}")
  tab.click("Copy for an email")
  tab.click("Close")
  paragraphs = (tab.copied() else panic("nothing was copied")).split_text("\n\n").list()
  expect paragraphs[0].contains("Much Haddling Town Council") and paragraphs[1] == "Dear {name},"
  paragraphs[2..].filter(it => not it.starts_with("Please read")).map(it => Text(it))
}

pub fn agree(tab: BrowserTab, number: Int) {
  tab.click("Record reply to minute {number}")
  tab.click("Agreed")
  tab.click("Save")
}

pub fn query(tab: BrowserTab, number: Int, text: Str) {
  tab.click("Record reply to minute {number}")
  tab.click("Queried")
  tab.type("Comment", text)
  tab.click("Save")
}

pub fn comment(tab: BrowserTab, number: Int) -> Text {
  tab.texts(css("#minute-{number} .comment")).join("")
}

pub fn toasts(tab: BrowserTab) -> List<Text> { tab.texts(css(".toast > :not(button)")) }

pub fn letters_due(tab: BrowserTab) -> Text { tab.texts(css("dd.due")).join("") }

pub fn awaited(tab: BrowserTab) -> List<Text> { tab.texts(css(".awaited p")) }

pub fn is_pinned(tab: BrowserTab, number: Int) -> Bool {
  tab.count(css("#minute-{number} .pin")) == 1
}

pub fn pin(tab: BrowserTab, number: Int, name: Str) {
  tab.click(css("#minute-{number} .chooser"))
  tab.click(css(".choice b", text: name))
}

// Presses the ribbon of one of the sample's councillors, beside an item.
pub fn press_ribbon(tab: BrowserTab, number: Int, name: Str) { tab.click(ribbon(number, name)) }

pub fn ribbon(number: Int, name: Str) -> Text {
  seat =
    sample_meeting().seats().first_where(it => it.councillor.name == name) else panic("who's that?")
  css("#minute-{number} .lane:nth-child({seat.place + 1}) .target")
}

pub fn choose(tab: BrowserTab, command: Str) {
  tab.click("Meetings")
  tab.click(command)
}

// Opens the form for something such as "minute 104", changes one field, and saves it.
pub fn retype(tab: BrowserTab, what: Str, field: Str, text: Str) {
  tab.click("Edit {what}")
  tab.type(field, text)
  tab.click("Save")
}

pub fn reword(tab: BrowserTab, number: Int, wording: Str) {
  retype(tab, "minute {number}", "Summary or full wording (optional)", wording)
}

// Opens an item's form for a split and fills it in, without saving it.
pub fn begin_split(tab: BrowserTab, number: Int, at: Str, title: Str, words: Str) {
  tab.click("Split in two, minute {number}")
  tab.type("Second part began", at)
  tab.type("Its title", title)
  tab.type("Words in it", words)
}

pub fn split(tab: BrowserTab, number: Int, at: Str, title: Str, words: Str) {
  begin_split(tab, number, at, title, words)
  tab.click("Save")
  expect not tab.is_visible("Save")
}

pub fn open_book(book: Book) -> BrowserTab {
  tab = open_tab("/")
  tab.store(:unsent, "minute-book", json.encode(book))
  tab.reload()
  tab
}

pub fn saved_book(tab: BrowserTab) -> Book {
  text = saved_text(tab) else panic("nothing is saved")
  json.try_decode<Book>(text) else panic("what's saved can't be read")
}

// Takes steps in a second tab. One that's frozen in the background doesn't hear of them.
pub fn elsewhere(tab: BrowserTab, is_heard: Bool, steps: fn(BrowserTab)) {
  other = open_tab("/", browser: "other")
  other.store(:unsent, "minute-book", saved_text(tab))
  steps(other)
  tab.store(:unsent, "minute-book", saved_text(other), is_heard: is_heard)
}

pub fn saved_text(tab: BrowserTab) -> Text? { tab.stored(:unsent, "minute-book") }
