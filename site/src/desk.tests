// In these tests a tab has been frozen, so it still shows a book that another tab has changed.
import test_tabs { css, open_tab }
import ./views/steps { checker, choose, elsewhere, is_pinned, retype }

with test_tabs

test "unpinning one councillor doesn't take out another's pin" {
  tab = open_tab("/")
  steps.pin(tab, 105, "Dev Batra")
  elsewhere(tab, false, other => steps.pin(other, 105, "Ife Eze"))
  tab.click(css(`[aria-label="Unpin 105 from Dev Batra"]`))
  expect checker(tab, 105) == "Ife Eze" and is_pinned(tab, 105)
}

test "the next meeting has the council as it is now" {
  tab = open_tab("/")
  elsewhere(tab, false, other => retype(other, "Ife Eze", "Name", "Ada Pike"))
  choose(tab, "Start the next meeting")
  tab.click("Replace")
  expect tab.texts(css(".ink-4 .name")) == ["Ada Pike"]
}
