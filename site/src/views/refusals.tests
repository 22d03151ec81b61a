// The reason for a refusal has to be where she can see it. These run in Chromium, for its layout.
import json
import test_tabs { BrowserTab, css, wait }
import ../rules/book { Book }
import ../rules/helpers { correct, correct_item, eze, numbered, sent_sample }
import ../rules/sample { sample_meeting }
import ./steps { open_book, pin, ribbon }

with test_tabs

// It has to be within the screen and any dialog, with nothing over it.
fn expect_in_view(tab: BrowserTab, reason: Str, screen_height: F64) {
  box = tab.bounding_box(css(reason))
  expect box.y >= 0.0 and box.y + box.height <= screen_height

  // A pin's slip is tilted, so its box is a few pixels taller than its text.
  for y in [4.0, box.height - 4.0] { tab.point_at(css(reason), box.width / 2.0, y) }
  expect tab.bounding_box(css(reason)) == box
}

fn with_long_item(take book: Book) -> Book {
  correct_item(edit book, numbered(109), it => it.summary = "Noted at length. ".repeat(180))
  book
}

// Scrolls back up, and taps the ribbon near the top of 109.
fn tap_near_the_top(tab: BrowserTab, name: Str) {
  tab.hover("Edit minute 109")
  tab.finger_down(ribbon(109, name), 8.0, 40.0)
  tab.finger_up()
}

test "on a phone, each refused pin on a long item brings its reason into view" {
  set_time_limit(120s)
  tab = open_book(with_long_item(Book(sample_meeting())))
  tab.resize(390, 844)
  for name in ["Dev Batra", "Ife Eze", "Ife Eze"] {
    tap_near_the_top(tab, name)
    expect tab.texts(css(".refusal p")) == ["Not pinned. {name} declared an interest in it."]
    expect_in_view(tab, ".refusal p", 844.0)
  }

  pin(tab, 109, "Ife Eze")
  expect_in_view(tab, ".refusal p", 844.0)
}

test "on a small phone, a mistyped arrival brings its reason into view each time" {
  set_time_limit(120s)
  tab = open_book(Book(sample_meeting()))
  tab.resize(360, 640)
  tab.click("Edit Wilf Garrick")
  tab.type("Arrived late at", "7.30")
  for _ in 0..2 {
    tab.press("enter")
    expect tab.texts(css(".problem")) == ["Give the time they arrived, such as 19:30 or 7.30pm."]
    expect_in_view(tab, ".problem", 640.0)
    expect tab.value("Arrived late at") == "7.30" and tab.is_focused("Arrived late at")
    tab.scroll_by(css(".problem"), 0.0, -2000.0)
    expect tab.bounding_box(css(".problem")).y > 640.0
  }
}

// Each dialog that can refuse, with a field in which Enter saves it, and its buttons that can fail.
table Dialog | opener: Str                  | field: Str                         | buttons: Str {
  new_item   | "Add an item"                | "Title"                            | "Save/Save and add another"
  item       | "Edit minute 109"            | "Title"                            | "Save/Remove"
  split      | "Split in two, minute 109"   | "Second part began"                | "Save"
  councillor | "Edit Wilf Garrick"          | "Name"                             | "Save/Remove"
  interests  | "Edit Wilf Garrick"          | "Declared an interest, but stayed" | ""
  names      | "Add councillors"            | "Names"                            | "Save"
  heading    | "Edit the heading"           | "Council"                          | "Save"
  reply      | "Record reply to minute 101" | "Agreed"                           | "Save/Take the reply back"
  letter     | "Letter to Ife Eze"          | ""                                 | "Mark as sent"
  note       | "Covering note"              | ""                                 | "Mark all as sent"
}

// Another tab's new heading is a reason for any of them to refuse.
fn change_heading_elsewhere(tab: BrowserTab, edit book: Book) {
  correct(edit book, it => it.heading.title += "!")
  tab.store(:unsent, "minute-book", json.encode(book), is_heard: false)
}

test "every refusal of a dialog brings its reason into view, even on a very short screen" {
  set_time_limit(5m)
  var book = with_long_item(sent_sample())
  book.record_reply(numbered(101), :agreed)
  _ = book.pin(numbered(104), eze)
  dialog = each(Dialog.all)
  tab = open_book(book)
  tab.resize(360, 320)
  tab.press_in(dialog.opener, "enter")
  for control in [dialog.field] + dialog.buttons.split('/').list() {
    if control.is_empty() { continue }
    for _ in 0..2 {
      change_heading_elsewhere(tab, edit book)
      tab.focus(control)
      tab.scroll_by(css("dialog[open]"), 0.0, -2000.0)
      tab.press("enter")
      expect_in_view(tab, ".problem", 320.0)
    }
  }
}

test "every refused pin brings its reason into view, on any screen" {
  set_time_limit(5m)
  tab = open_book(with_long_item(Book(sample_meeting())))
  (width, height) = each((360, 320), (360, 640), (1366, 768))
  tab.resize(width, height)
  pin(tab, 105, "Ife Eze")  // On a phone, this floats a button over the foot of the screen.
  for (number, is_by_ribbon) in [
    (109, true), (109, false), (109, false), (101, true), (109, true),
  ] {
    wait(1s)  // Otherwise this could be ignored as the second half of a double press.
    if is_by_ribbon {
      tab.hover("Edit minute {number}")
      tab.finger_down(ribbon(number, "Dev Batra"), 8.0, 60.0)
      tab.finger_up()
    } else {
      pin(tab, number, "Dev Batra")
    }

    expect_in_view(tab, "#minute-{number} .refusal p", F64(height))
  }
}

test "notices that are still up don't cover the reason" {
  set_time_limit(120s)
  tab = open_book(with_long_item(sent_sample()))
  (width, height) = each((360, 640), (390, 844), (1366, 768))
  tab.resize(width, height)
  tab.click("Edit Tom Dunphy")
  tab.click("Absent from the whole meeting")
  tab.click("Save")
  tap_near_the_top(tab, "Dev Batra")
  expect_in_view(tab, ".refusal p", F64(height))
  tab.press_in("Edit Wilf Garrick", "enter")
  tab.type("Arrived late at", "7.30")
  tab.press("enter")
  expect_in_view(tab, ".problem", F64(height))
  expect tab.count(css(".toast")) == 2
}
