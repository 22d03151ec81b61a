// Steps and questions that the page tests share.
import json
import test_tabs { BrowserTab, css, open_tab, wait }
import ../rules/book { Book }
import ../rules/sample { sample_meeting }

pub fn checker(tab: BrowserTab, number: Int) -> Text {
  tab.texts(css("#minute-{number} .checker")).join("")
}

pub fn stage(tab: BrowserTab, number: Int) -> Text {
  tab.texts(css("#minute-{number} .stage")).join("")
}

pub fn mark_all(tab: BrowserTab) {
  tab.click("Covering note")
  tab.click("Mark all as sent")
}

// Opens the sample with everything sent, and with no toast left over from the marking.
pub fn open_sent() -> BrowserTab {
  tab = open_tab("/")
  mark_all(tab)
  let_toasts_fade()
  tab
}

// After this, `toasts` has only what comes up later, and the notices that stay until dismissed.
pub fn let_toasts_fade() { wait(1m) }

pub fn mark_letter(tab: BrowserTab, name: Str) {
  tab.click("Letter to {name}")
  tab.click("Mark as sent")
}

// The paragraphs of a letter that follow its heading and greeting.
pub fn letter(tab: BrowserTab, name: Str) -> List<Text> {
  tab.click("Letter to {name}")
  tab.click("Copy for an email")
  tab.click("Close")
  paragraphs = (tab.copied() else panic("nothing was copied")).split_text("\n\n").list()
  expect paragraphs[0].contains("Much Haddling Town Council") and paragraphs[1] == "Dear {name},"
  paragraphs[2..].filter(it => not it.starts_with("Please read")).map(it => Text(it))
}

pub fn agree(tab: BrowserTab, number: Int) {
  tab.click("Record reply to minute {number}")
  tab.click("Agreed")
  tab.click("Save")
}

pub fn query(tab: BrowserTab, number: Int, text: Str) {
  tab.click("Record reply to minute {number}")
  tab.click("Queried")
  tab.type("Comment", text)
  tab.click("Save")
}

pub fn comment(tab: BrowserTab, number: Int) -> Text {
  tab.texts(css("#minute-{number} .comment")).join("")
}

pub fn toasts(tab: BrowserTab) -> List<Text> { tab.texts(css(".toast > :not(button)")) }

pub fn letters_due(tab: BrowserTab) -> Text { tab.texts(css("dd.due")).join("") }

pub fn awaited(tab: BrowserTab) -> List<Text> { tab.texts(css(".awaited p")) }

pub fn is_pinned(tab: BrowserTab, number: Int) -> Bool {
  tab.count(css("#minute-{number} .pin")) == 1
}

pub fn pin(tab: BrowserTab, number: Int, name: Str) {
  tab.click(css("#minute-{number} .chooser"))
  tab.click(css(".choice b", text: name))
}

pub fn unpin(tab: BrowserTab, number: Int) {
  tab.click(css("#minute-{number} .chooser"))
  tab.click("Take the pin out")
}

// Presses the ribbon of one of the sample's councillors, beside an item.
pub fn press_ribbon(tab: BrowserTab, number: Int, name: Str) { tab.click(ribbon(number, name)) }

pub fn ribbon(number: Int, name: Str) -> Text {
  seat =
    sample_meeting().seats().first_where(it => it.councillor.name == name) else panic("who's that?")
  css("#minute-{number} .lane:nth-child({seat.place + 1}) .target")
}

pub fn choose(tab: BrowserTab, command: Str) {
  tab.click("Meetings")
  tab.click(command)
}

// Opens the form for something such as "minute 104", changes one field, and saves it.
pub fn retype(tab: BrowserTab, what: Str, field: Str, text: Str) {
  tab.click("Edit {what}")
  tab.type(field, text)
  tab.click("Save")
}

pub fn reword(tab: BrowserTab, number: Int, wording: Str) {
  retype(tab, "minute {number}", "Summary or full wording (optional)", wording)
}

pub fn remove(tab: BrowserTab, what: Str) {
  tab.click("Edit {what}")
  tab.click("Remove")
}

// Opens the form for a new item and fills it in, without saving it.
pub fn begin_item(tab: BrowserTab, title: Str, from: Str, to: Str, words: Int) {
  tab.click("Add an item")
  tab.type("Title", title)
  tab.type("Began", from)
  tab.type("Ended", to)
  tab.type("Words", "{words}")
}

pub fn add_item(tab: BrowserTab, title: Str, from: Str, to: Str, words: Int) {
  begin_item(tab, title, from, to, words)
  tab.click("Save")
}

// Opens an item's form for a split and fills it in, without saving it.
pub fn begin_split(tab: BrowserTab, number: Int, at: Str, title: Str, words: Str) {
  tab.click("Split in two, minute {number}")
  tab.type("Second part began", at)
  tab.type("Its title", title)
  tab.type("Words in it", words)
}

pub fn split(tab: BrowserTab, number: Int, at: Str, title: Str, words: Str) {
  begin_split(tab, number, at, title, words)
  tab.click("Save")
  expect not tab.is_visible("Save")
}

pub fn open_file(tab: BrowserTab, text: Str) {
  tab.add_file("minutes.json", "application/json", text.bytes)
  tab.type(css("#book-file"), "minutes.json")
}

// Saves the clerk's book to a file, replaces it with a blank one, and opens the file.
pub fn reopen_from_a_file(tab: BrowserTab) {
  choose(tab, "Save to a file")
  choose(tab, "Start a blank book")
  tab.click("Replace")
  open_file(tab, tab.downloads()[0].text())
}

// Opens the page in a browser that has this text as its copy of the book.
pub fn open_stored(text: Str) -> BrowserTab {
  tab = open_tab("/")
  tab.store(:unsent, "minute-book", text)
  tab.reload()
  tab
}

pub fn open_book(book: Book) -> BrowserTab { open_stored(json.encode(book)) }

// Opens what an earlier version of the page wrote, as a file or as the browser's own copy.
pub fn open_older(text: Str, is_a_file: Bool) -> BrowserTab {
  if not is_a_file { return open_stored(text) }
  tab = open_tab("/")
  open_file(tab, text)
  tab
}

pub fn saved_book(tab: BrowserTab) -> Book {
  text = saved_text(tab) else panic("nothing is saved")
  json.try_decode<Book>(text) else panic("what's saved can't be read")
}

// Takes steps in a second tab. One that's frozen in the background doesn't hear of them.
pub fn elsewhere(tab: BrowserTab, is_heard: Bool, steps: fn(BrowserTab)) {
  other = open_tab("/", browser: "other")
  other.store(:unsent, "minute-book", saved_text(tab))
  steps(other)
  tab.store(:unsent, "minute-book", saved_text(other), is_heard: is_heard)
}

pub fn saved_text(tab: BrowserTab) -> Text? { tab.stored(:unsent, "minute-book") }
