import test_tabs { BrowserTab, css }
import ../rules/helpers { sent_sample }
import ../views/steps {
  agree, comment, elsewhere, mark_letter, open_book, pin, query, reword, saved_text, stage,
}

with test_tabs

test "one reply replaces another, and each is one step of Undo" {
  tab = open_book(sent_sample())
  query(tab, 110, "Too much.")
  agree(tab, 110)
  expect stage(tab, 110) == "Agreed" and comment(tab, 110) == ""
  tab.click("Undo")
  expect stage(tab, 110) == "Queried" and comment(tab, 110) == "Ife Eze: Too much."
  tab.click("Undo")
  expect stage(tab, 110) == "Sent" and tab.is_disabled("Undo")
}

test "saving the form as it opened changes nothing" {
  tab = open_book(sent_sample())
  query(tab, 110, "Too much.\n\nBy far.")
  agree(tab, 107)
  before = saved_text(tab)
  for number in [110, 107, 104] {
    tab.click("Record reply to minute {number}")
    expect tab.is_visible("Take the reply back") == (number != 104)
    tab.click("Save")
  }

  expect saved_text(tab) == before and tab.is_visible("Choose Agreed or Queried.")
}

test "a comment stays under its author's name when the item changes hands" {
  tab = open_book(sent_sample())
  query(tab, 104, "Twelve.")
  pin(tab, 104, "Ife Eze")
  expect stage(tab, 104) == "Not sent" and comment(tab, 104) == "Dev Batra: Twelve."
  mark_letter(tab, "Ife Eze")
  tab.click("Record reply to minute 104")
  tab.click("Take the reply back")
  expect stage(tab, 104) == "Sent" and comment(tab, 104) == ""
}

type Change = reword | reword_and_send | pass_on | query

fn make(change: Change, tab: BrowserTab) {
  match change {
    :reword | :reword_and_send => {
      reword(tab, 104, "No objection.")
      if change == :reword_and_send { mark_letter(tab, "Dev Batra") }
    }
    :pass_on => {
      pin(tab, 104, "Ife Eze")
      mark_letter(tab, "Ife Eze")
    }
    :query => query(tab, 104, "Twelve.")
  }
}

const changed = "Another tab has changed this item or its reply. Cancel, and look at it again."

test "an agreement is refused if another tab has changed the wording, the checker or the reply" {
  set_time_limit(120s)
  tab = open_book(sent_sample())
  tab.click("Record reply to minute 104")
  tab.click("Agreed")
  change = each(Change.all)
  elsewhere(tab, each(true, false), other => make(change, other))
  before = saved_text(tab)
  for _ in 0..2 {
    tab.click("Save")
    expect saved_text(tab) == before and tab.texts(css(".problem")) == [changed]
  }

  expect stage(tab, 104) is "Changed" | "Sent" | "Queried"
}

test "taking back one reply doesn't erase another that this tab hadn't shown" {
  tab = open_book(sent_sample())
  agree(tab, 104)
  elsewhere(tab, false, other => make(:query, other))
  tab.click("Record reply to minute 104")
  tab.click("Take the reply back")
  expect tab.is_visible(changed) and comment(tab, 104) == "Dev Batra: Twelve."
}

test "replies to different items, in two tabs, are both kept" {
  tab = open_book(sent_sample())
  tab.click("Record reply to minute 110")
  elsewhere(tab, each(true, false), other => make(:query, other))
  tab.click("Agreed")
  tab.click("Save")
  expect stage(tab, 110) == "Agreed" and stage(tab, 104) == "Queried"
}
