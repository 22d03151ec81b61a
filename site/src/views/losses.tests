import random
import test_tabs { BrowserTab, css, open_tab, wait }
import ./steps {
  checker, choose, elsewhere, is_pinned, let_toasts_fade, mark_letter, open_sent, pin, press_ribbon,
  remove, retype, toasts,
}

with test_tabs

const lost_108 = "The pin on minute 108 has come out, because Ife Eze left at 21:00."

fn lose_the_pin_on_108() -> BrowserTab {
  tab = open_tab("/")
  pin(tab, 108, "Ife Eze")
  retype(tab, "Ife Eze", "Left early at", "21:00")
  expect tab.is_visible(lost_108)
  tab
}

test "the notice of a lost pin stays until Undo brings the pin back" {
  tab = lose_the_pin_on_108()
  retype(tab, "minute 102", "Title", "The last minutes")
  expect tab.is_visible(lost_108)
  tab.click("Undo")
  expect tab.is_visible(lost_108)
  tab.click("Undo")
  expect checker(tab, 108) == "Ife Eze" and is_pinned(tab, 108)
  expect not tab.is_visible(lost_108)
}

test "it goes when the item is pinned to someone else" {
  tab = lose_the_pin_on_108()
  pin(tab, 108, "Dev Batra")
  expect is_pinned(tab, 108) and not tab.is_visible(lost_108)
}

test "it goes when a blank book is started" {
  tab = lose_the_pin_on_108()
  choose(tab, "Start a blank book")
  tab.click("Replace")
  expect not tab.is_visible(lost_108)
}

test "it goes however the book is replaced, in either tab" {
  tab = lose_the_pin_on_108()
  replacer = if each(true, false) { tab } else { open_tab("/") }
  choose(replacer, each("Start the next meeting", "Show the sample meeting"))
  replacer.click("Replace")
  expect pin_notices(tab).is_empty()
}

test "it outlasts another tab's changes, until that tab pins the item" {
  tab = lose_the_pin_on_108()
  is_heard = each(true, false)
  elsewhere(tab, is_heard, other => retype(other, "the heading", "Council", "Little Snoring"))
  choose(tab, "Save to a file")
  expect pin_notices(tab) == [lost_108]
  elsewhere(tab, is_heard, other => pin(other, 108, "Dev Batra"))
  choose(tab, "Save to a file")
  expect is_pinned(tab, 108) and pin_notices(tab).is_empty()
}

test "it stays until it's dismissed, and then doesn't come back" {
  tab = lose_the_pin_on_108()
  wait(1h)
  expect pin_notices(tab) == [lost_108]
  tab.click(each("Dismiss", "OK"))
  retype(tab, "the heading", "First minute number", "1")
  expect pin_notices(tab).is_empty()
}

test "it isn't left with a number that has passed to a pinned item" {
  tab = lose_the_pin_on_108()
  pin(tab, 110, "Dev Batra")
  retype(tab, "the heading", "First minute number", "99")
  expect is_pinned(tab, 108) and pin_notices(tab) == [lost_108.replace("108", "106")]
  remove(tab, "minute 106")
  expect pin_notices(tab) == [lost_108.replace("minute 108", "“Geese on the mill pond”")]
}

fn pin_notices(tab: BrowserTab) -> List<Text> {
  toasts(tab).filter(text => text.contains("has come out"))
}

type Step = pin_eze | pin_batra | leave | undo | redo | reshare

test "after any steps, the notices are those of the pins that came out and haven't gone back" {
  set_time_limit(5m)
  tab = open_tab("/")
  var generator = random.new(each(1, 2, 3)), lost = List<Int>(), losses = 0
  for _ in 0..40 {
    (step, number) = (Step.all[generator.below(Step.all.size)], [108, 110][generator.below(2)])
    were_pinned = [108, 110].filter(it => is_pinned(tab, it))
    match step {
      :pin_eze => pin(tab, number, "Ife Eze")
      :pin_batra => press_ribbon(tab, number, "Dev Batra")
      :leave => for time in ["21:00", ""] { retype(tab, "Ife Eze", "Left early at", time) }
      :undo => if tab.is_enabled("Undo") { tab.click("Undo") }
      :redo => if tab.is_enabled("Redo") { tab.click("Redo") }
      :reshare => tab.click(css(".reshare"))
    }

    if step == :leave { lost.extend(were_pinned) }
    lost.retain(it => not is_pinned(tab, it))
    expect pin_notices(tab).sorted() == lost.sorted().map(it => lost_108.replace("108", "{it}"))
    losses += lost.size
  }

  expect losses > 0
}

const taken_108 =
  "The checker who was sent minute 108 no longer has it, because Tom Dunphy left at 21:00."

test "the notice of a sent item that has moved stays until it's theirs again" {
  tab = open_sent()
  retype(tab, "Tom Dunphy", "Left early at", "21:00")
  pin(tab, 108, "Ife Eze")
  wait(1h)
  expect toasts(tab) == [taken_108]
  retype(tab, "Tom Dunphy", "Left early at", "")
  expect toasts(tab) == [taken_108]
  elsewhere(tab, true, other => pin(other, 108, "Tom Dunphy"))
  expect toasts(tab).is_empty()
}

test "an item that was both pinned and sent has both notices" {
  tab = open_sent()
  pin(tab, 108, "Tom Dunphy")
  retype(tab, "Tom Dunphy", "Left early at", "21:00")
  expect toasts(tab).sorted() == [taken_108, lost_108.replace("Ife Eze", "Tom Dunphy")]
  pin(tab, 108, "Ife Eze")
  expect toasts(tab) == [taken_108]
}

test "there's one if its checker is removed, or nobody is left who's eligible" {
  tab = open_sent()
  remove(tab, "Dev Batra")
  expect toasts(tab)
    == ["The checker who was sent minute 104 no longer has it, because Dev Batra has been removed."]
  tab.click("OK")
  retype(tab, "Joan Corrigan", "Left early at", "")
  mark_letter(tab, "Joan Corrigan")
  let_toasts_fade()
  retype(tab, "Joan Corrigan", "Left early at", "21:00")
  expect checker(tab, 109) == "Nobody eligible"
  expect toasts(tab) == [
    "The checker who was sent minute 109 no longer has it, because Joan Corrigan left at 21:00.",
  ]
}
