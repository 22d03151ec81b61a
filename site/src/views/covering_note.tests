import test_tabs { css, open_tab }
import ./steps {
  checker, choose, elsewhere, let_toasts_fade, letter, letters_due, mark_all, mark_letter, pin,
  reword, saved_text, split, stage, toasts,
}

with test_tabs

test "the note lists every item once, and leaves out anyone with nothing to read" {
  tab = open_tab("/")
  pin(tab, 105, "Dev Batra")
  tab.click("Covering note")
  tab.click("Copy for an email")
  expect tab.copied() == """
    Draft minutes
    Much Haddling Town Council
    Ordinary meeting, Tuesday 5 January 2027

    Please read the items under your name closely. You heard all of each, and nobody else has been asked to check them.

    Margaret Ashby (630 words)
      102 Minutes of the December meeting
      103 Public questions

    Dev Batra (1,470 words)
      104 Eleven houses at Tanner’s Field
      105 Budget and precept

    Tom Dunphy (590 words)
      101 Apologies and declarations
      108 Geese on the mill pond

    Ife Eze (640 words)
      107 Repairs to the market clock
      110 Accounts for payment

    Wilf Garrick (560 words)
      106 Allotment rents
      111 Correspondence and next meeting

    Nobody eligible (180 words)
      109 Parking permits for councillors
    """
}

test "Mark all as sent sends every item that has a checker, as one step of Undo" {
  tab = open_tab("/")
  expect tab.count(css(".stage", text: "Not sent")) == 10 and stage(tab, 109) == ""
  mark_all(tab)
  expect tab.texts(css(".stage")) == List.filled(10, Text("Sent"))
  tab.click("Covering note")
  expect tab.is_disabled("Mark all as sent")
  tab.click("Close")
  tab.click("Undo")
  expect tab.count(css(".stage", text: "Not sent")) == 10 and tab.is_disabled("Undo")
}

test "changed wording isn't sent by the note, but by its checker's letter" {
  tab = open_tab("/")
  mark_all(tab)
  reword(tab, 105, "The precept rises by 3.2%.")
  tab.click("Covering note")
  expect tab.is_disabled("Mark all as sent")
  tab.click("Close")
  expect stage(tab, 105) == "Changed" and not tab.is_visible("Record reply to minute 105")
  expect letters_due(tab) == "Joan Corrigan"
  expect letter(tab, "Joan Corrigan") == [
    "105 Budget and precept (19:52–20:25)\n[Changed since it was sent to you]\nThe precept rises by 3.2%.",
  ]
  mark_letter(tab, "Joan Corrigan")
  expect stage(tab, 105) == "Sent" and tab.is_visible("Record reply to minute 105")
}

test "after a split it sends just the second part, and says whose letter still has to go" {
  tab = open_tab("/")
  mark_all(tab)
  expect toasts(tab) == ["Every item with a checker has gone out."]
  split(tab, 105, "20:11", "The precept", "100")
  let_toasts_fade()
  mark_all(tab)
  expect checker(tab, 106) == "Wilf Garrick" and stage(tab, 106) == "Sent"
  expect stage(tab, 105) == "Changed" and letters_due(tab) == "Joan Corrigan"
  expect toasts(tab) == ["Marked as sent. Joan Corrigan’s letter still has to go."]
}

test "a letter that only takes an item back still has to go too" {
  tab = open_tab("/")
  mark_all(tab)
  reword(tab, 105, "The precept rises by 3.2%.")
  pin(tab, 104, "Ife Eze")
  let_toasts_fade()
  mark_all(tab)
  expect toasts(tab)
    == ["Marked as sent. Dev Batra’s and Joan Corrigan’s letters still have to go."]
}

test "a Changed item that leaves its checker and comes back is Not sent, and the note sends it" {
  tab = open_tab("/")
  mark_all(tab)
  reword(tab, 105, "The precept rises by 3.2%.")
  for name in ["Ife Eze", "Joan Corrigan"] { pin(tab, 105, name) }
  expect stage(tab, 105) == "Not sent" and letters_due(tab) == "Joan Corrigan"
  expect letter(tab, "Joan Corrigan")
    == ["105 Budget and precept (19:52–20:25)\nThe precept rises by 3.2%."]
  let_toasts_fade()
  mark_all(tab)
  expect stage(tab, 105) == "Sent" and letters_due(tab) == "None"
  expect toasts(tab) == ["Every item with a checker has gone out."]
}

test "it opens with a change that this tab hadn't heard of, and is marked at the first press" {
  tab = open_tab("/")
  elsewhere(tab, false, other => pin(other, 104, "Ife Eze"))
  tab.click("Covering note")
  expect tab.has_text(css("pre"), "Ife Eze (1,350 words)")
  tab.click("Mark all as sent")
  expect stage(tab, 104) == "Sent" and tab.copied() is none
}

test "it's unavailable once another tab has sent everything" {
  tab = open_tab("/")
  tab.click("Covering note")
  expect tab.is_enabled("Mark all as sent")
  elsewhere(tab, true, other => mark_all(other))
  expect tab.is_disabled("Mark all as sent")
}

test "it's refused if another tab has changed who has what, or wording that it would send" {
  tab = open_tab("/")
  tab.click("Covering note")
  tab.click("Copy for an email")
  is_moved = each(true, false)
  elsewhere(tab, each(true, false), other => if is_moved {
    pin(other, 104, "Ife Eze")
  } else {
    reword(other, 104, "No objection.")
  })

  before = saved_text(tab)
  tab.click("Mark all as sent")
  expect saved_text(tab) == before
  expect tab.has_text(css(".problem"), "Another tab has changed the note or its items")
  tab.click("Mark all as sent")
  expect stage(tab, 104) == "Sent"
}

test "a sample that has gone out isn't replaced without asking" {
  tab = open_tab("/")
  mark_all(tab)
  choose(tab, "Start a blank book")
  expect tab.is_visible("Replace this meeting?")
}

test "the note isn't printed with the book, even while it's open" {
  tab = open_tab("/")
  tab.click("Covering note")
  expect tab.is_visible(css(".message"))
  tab.set_printing(true)
  expect not tab.is_visible(css(".message"))
}
