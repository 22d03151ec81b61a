import test_tabs { BrowserTab, css, open_blank_tab, open_tab, wait }
import ./steps { elsewhere, mark_all, mark_letter, pin, remove, retype, reword, saved_text, stage }

with test_tabs

test "a letter is dated by the clerk's own day, and what was already Sent keeps its date" {
  tab = open_blank_tab()
  tab.set_time_zone("Pacific/Honolulu")  // It's 09:00 on 1 March in London.
  tab.visit("/")
  mark_letter(tab, "Ife Eze")
  retype(tab, "minute 110", "Words", "281")
  wait(2h)
  mark_letter(tab, "Ife Eze")
  expect tab.texts(css(".sent-on")) == ["28 Feb 2027", "1 Mar 2027"]
}

test "an empty letter says so, and can't be marked" {
  tab = open_tab("/")
  pin(tab, 104, "Ife Eze")
  tab.click("Letter to Dev Batra")
  expect tab.has_text(css("pre"), "There’s nothing for you to check.")
  expect tab.is_disabled("Mark as sent")
}

type Change = reword | renumber | give | take_away | mark | rename

fn make(change: Change, tab: BrowserTab) {
  match change {
    :reword => reword(tab, 104, "No objection.")
    :renumber => retype(tab, "the heading", "First minute number", "102")
    :give => pin(tab, 105, "Dev Batra")
    :take_away => pin(tab, 104, "Ife Eze")
    :mark => mark_all(tab)
    :rename => retype(tab, "Dev Batra", "Name", "Ada Pike")
  }
}

test "a letter that another tab has changed since it was copied isn't marked" {
  set_time_limit(120s)
  tab = open_tab("/")
  tab.click("Letter to Dev Batra")
  tab.click("Copy for an email")
  change = each(Change.all)
  elsewhere(tab, each(true, false), other => make(change, other))
  before = saved_text(tab)
  if tab.is_enabled("Mark as sent") {
    tab.click("Mark as sent")
    expect tab.has_text(css(".problem"), "Another tab has changed this letter")
  } else {
    expect change == :take_away
  }

  expect saved_text(tab) == before
}

test "it's marked if the change was to someone else's, or she has copied it since" {
  tab = open_tab("/")
  tab.click("Letter to Dev Batra")
  elsewhere(tab, each(true, false), other => make(:reword, other))
  tab.click("Copy for an email")
  expect tab.copied()?.contains("No objection.") == true
  elsewhere(tab, each(true, false), other => pin(other, 105, "Ife Eze"))
  tab.click("Mark as sent")
  expect stage(tab, 104) == "Sent" and steps.is_pinned(tab, 105)
}

test "it opens with a change that this tab hadn't heard of, and is marked at the first press" {
  tab = open_tab("/")
  elsewhere(tab, false, other => make(:reword, other))
  tab.click("Letter to Dev Batra")
  expect tab.has_text(css("pre"), "No objection.")
  tab.click("Mark as sent")
  expect stage(tab, 104) == "Sent" and tab.copied() is none
}

test "copying a letter or the note takes away the reason why it wasn't marked" {
  tab = open_tab("/")
  (opener, button, what) = each(
    ("Letter to Dev Batra", "Mark as sent", "this letter"),
    ("Covering note", "Mark all as sent", "the note or its items"),
  )

  tab.click(opener)
  elsewhere(tab, each(true, false), other => make(:reword, other))
  tab.click(button)
  expect tab.texts(css(".problem")) == [
    "Another tab has changed {what}, so nothing is marked. Look at it again before you send it.",
  ]
  tab.click("Copy for an email")
  expect tab.count(css(".problem")) == 0 and stage(tab, 104) == "Not sent"
  tab.click(button)
  expect stage(tab, 104) == "Sent"
}

test "a letter to someone whom another tab has removed says so" {
  tab = open_tab("/")
  tab.click("Letter to Dev Batra")
  elsewhere(tab, false, other => remove(other, "Dev Batra"))
  before = saved_text(tab)
  tab.click("Mark as sent")
  expect tab.is_visible("Another tab has removed this councillor.") and saved_text(tab) == before
}

test "marking doesn't replace an unreadable meeting before the warning has been shown" {
  tab = open_tab("/")
  (opener, button) =
    each(("Letter to Ife Eze", "Mark as sent"), ("Covering note", "Mark all as sent"))
  tab.click(opener)
  tab.store(:unsent, "minute-book", "damaged", is_heard: false)
  tab.click(button)
  expect saved_text(tab) == "damaged" and tab.has_text(css(".problem"), "can’t be read")
}
