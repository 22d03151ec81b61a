import test_tabs { css, open_tab }
import ../views/steps { checker, is_pinned, pin, remove }

with test_tabs

test "items can be added one after another, and take their places by time" {
  tab = open_tab("/")
  tab.click("Add an item")
  expect tab.value("Began") == "21:30"
  tab.type("Title", "Staffing")
  tab.type("Ended", "9.45pm")
  tab.type("Words", "1,200")
  tab.click("Save and add another")
  expect tab.value("Title") == "" and tab.value("Began") == "21:45"
  tab.type("Title", "Tea")
  tab.type("Began", "2025")
  tab.type("Ended", "20.35")
  tab.type("Summary or full wording (optional)", "The urn\nwas  mended.")
  tab.click("Use its length, 4 words")
  tab.click("Save")
  expect tab.texts(css("#minute-106 .particulars")) == ["20:25–20:35 · 4 words"]
  expect tab.texts(css("#minute-113 .particulars")) == ["21:30–21:45 · 1,200 words"]
  expect tab.count(css(".signature")) == 12 and tab.count(css(".pause")) == 0
}

test "a mistake is explained, and nothing is saved" {
  tab = open_tab("/")
  for (field, typed, problem) in [
    ("Title", "  ", "Give the item a title."),
    ("Began", "7.52", "Give the time the item began, such as 19:30 or 7.30pm."),
    ("Ended", "19:52", "The end of the item has to be at least a minute after its start."),
    ("Words", "0", "The word count has to be a whole number from 1 to 99,999."),
  ] {
    tab.click("Edit minute 105")
    tab.type(field, typed)
    tab.click("Save")
    expect tab.texts(css(".problem")) == [problem]
    tab.click("Cancel")
  }

  expect tab.is_disabled("Undo")
}

test "lengthening an item past its pinned checker's leaving takes the pin out, and says so" {
  tab = open_tab("/")
  pin(tab, 106, "Joan Corrigan")
  tab.click("Edit minute 106")
  tab.type("Ended", "20:53")
  tab.click("Save")
  expect checker(tab, 106) != "Joan Corrigan" and not is_pinned(tab, 106)
  expect tab.is_visible("The pin on minute 106 has come out, because Joan Corrigan left at 20:52.")
  expect tab.texts(css(".minute .query"))
    == ["Its times overlap minute 107.", "Its times overlap minute 106."]
}

test "removing an item renumbers the rest, and their pins and interests follow them" {
  tab = open_tab("/")
  pin(tab, 108, "Dev Batra")
  remove(tab, "minute 104")
  expect tab.texts(css("#minute-107 h3")) == ["107 Geese on the mill pond"]
  expect checker(tab, 107) == "Dev Batra" and is_pinned(tab, 107)
  expect tab.texts(css(".ink-3 .attendance")) == ["Interest in 108"]
}
