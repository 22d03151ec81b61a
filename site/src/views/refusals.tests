// The reason for a refusal has to be where she can see it. These run in Chromium, for its layout.
import test_tabs { BrowserTab, css }
import ../rules/book { Book }
import ../rules/helpers { correct_item, numbered }
import ../rules/sample { sample_meeting }
import ./steps { open_book, pin, ribbon }

with test_tabs

// It has to be within the screen and any dialog, with nothing over it.
fn expect_in_view(tab: BrowserTab, reason: Str, screen_height: F64) {
  box = tab.bounding_box(css(reason))
  expect box.y >= 0.0 and box.y + box.height <= screen_height
  for y in [2.0, box.height - 2.0] { tab.point_at(css(reason), box.width / 2.0, y) }
  expect tab.bounding_box(css(reason)) == box
}

fn with_long_item(take book: Book) -> Book {
  correct_item(edit book, numbered(109), it => it.summary = "Noted at length. ".repeat(180))
  book
}

// Scrolls back up, and taps the ribbon near the top of 109.
fn tap_near_the_top(tab: BrowserTab, name: Str) {
  tab.hover("Edit minute 109")
  tab.finger_down(ribbon(109, name), 8.0, 40.0)
  tab.finger_up()
}

test "on a phone, each refused pin on a long item brings its reason into view" {
  set_time_limit(120s)
  tab = open_book(with_long_item(Book(sample_meeting())))
  tab.resize(390, 844)
  for name in ["Dev Batra", "Ife Eze", "Ife Eze"] {
    tap_near_the_top(tab, name)
    expect tab.texts(css(".refusal p")) == ["Not pinned. {name} declared an interest in it."]
    expect_in_view(tab, ".refusal p", 844.0)
  }

  pin(tab, 109, "Ife Eze")
  expect_in_view(tab, ".refusal p", 844.0)
}

test "on a small phone, a mistyped arrival brings its reason into view each time" {
  set_time_limit(120s)
  tab = open_book(Book(sample_meeting()))
  tab.resize(360, 640)
  tab.click("Edit Wilf Garrick")
  tab.type("Arrived late at", "7.30")
  for _ in 0..2 {
    tab.press("enter")
    expect tab.texts(css(".problem")) == ["Give the time they arrived, such as 19:30 or 7.30pm."]
    expect_in_view(tab, ".problem", 640.0)
    expect tab.value("Arrived late at") == "7.30" and tab.is_focused("Arrived late at")
    tab.scroll_by(css(".problem"), 0.0, -2000.0)
    expect tab.bounding_box(css(".problem")).y > 640.0
  }
}
