// Steps and questions that the page tests share.
import test_tabs { BrowserTab, css }

pub fn checker(tab: BrowserTab, number: Int) -> Text {
  tab.texts(css("#minute-{number} .checker")).join("")
}

pub fn is_pinned(tab: BrowserTab, number: Int) -> Bool {
  tab.count(css("#minute-{number} .pin")) == 1
}

pub fn pin(tab: BrowserTab, number: Int, name: Str) {
  tab.click(css("#minute-{number} .chooser"))
  tab.click(css(".choice b", text: name))
}

// Opens the form for something such as "minute 104", changes one field, and saves it.
pub fn retype(tab: BrowserTab, what: Str, field: Str, text: Str) {
  tab.click("Edit {what}")
  tab.type(field, text)
  tab.click("Save")
}
