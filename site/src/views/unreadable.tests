import test_tabs { BrowserTab, open_tab }
import ./steps { saved_text }

with test_tabs

const warning = "The meeting that was saved here can’t be read, so this is the sample. The next change will replace it."

fn open_damaged(text: Str) -> BrowserTab {
  tab = open_tab("/")
  tab.store(:unsent, "minute-book", text)
  tab.reload()
  tab
}

test "an unreadable meeting can be saved to a file, before a change replaces it" {
  tab = open_damaged("damaged")
  expect tab.is_visible(warning)
  tab.click("Save it to a file")
  expect tab.downloads().map(file => file.text()) == ["damaged"]
  expect saved_text(tab) == "damaged" and tab.is_visible(warning) and tab.is_disabled("Undo")
}
