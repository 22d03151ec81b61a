import test_tabs { css, open_tab }
import ./steps { choose, elsewhere, mark_all, pin, retype, saved_text, stage }

with test_tabs

test "the note lists every item once, and leaves out anyone with nothing to read" {
  tab = open_tab("/")
  pin(tab, 105, "Dev Batra")
  tab.click("Covering note")
  tab.click("Copy for an email")
  expect tab.copied() == """
    Draft minutes
    Much Haddling Town Council
    Ordinary meeting, Tuesday 5 January 2027

    Please read the items under your name closely. You heard all of each, and nobody else has been asked to check them.

    Margaret Ashby (630 words)
      102 Minutes of the December meeting
      103 Public questions

    Dev Batra (1,470 words)
      104 Eleven houses at Tanner’s Field
      105 Budget and precept

    Tom Dunphy (590 words)
      101 Apologies and declarations
      108 Geese on the mill pond

    Ife Eze (640 words)
      107 Repairs to the market clock
      110 Accounts for payment

    Wilf Garrick (560 words)
      106 Allotment rents
      111 Correspondence and next meeting

    Nobody eligible (180 words)
      109 Parking permits for councillors
    """
}

test "Mark all as sent sends every item that has a checker, as one step of Undo" {
  tab = open_tab("/")
  expect tab.count(css(".stage", text: "Not sent")) == 10 and stage(tab, 109) == ""
  mark_all(tab)
  expect tab.texts(css(".stage")) == List.filled(10, Text("Sent"))
  tab.click("Covering note")
  expect tab.is_disabled("Mark all as sent")
  tab.click("Close")
  tab.click("Undo")
  expect tab.count(css(".stage", text: "Not sent")) == 10 and tab.is_disabled("Undo")
}

test "it's refused if another tab has changed who has what, or wording that it would send" {
  tab = open_tab("/")
  tab.click("Covering note")
  tab.click("Copy for an email")
  is_moved = each(true, false)
  elsewhere(tab, each(true, false), other => if is_moved {
    pin(other, 104, "Ife Eze")
  } else {
    retype(other, "minute 104", "Summary or full wording (optional)", "No objection.")
  })

  before = saved_text(tab)
  tab.click("Mark all as sent")
  expect saved_text(tab) == before
  expect tab.has_text(css(".problem"), "Another tab has changed the note or its items")
  tab.click("Mark all as sent")
  expect stage(tab, 104) == "Sent"
}

test "a sample that has gone out isn't replaced without asking" {
  tab = open_tab("/")
  mark_all(tab)
  choose(tab, "Start a blank book")
  expect tab.is_visible("Replace this meeting?")
}
