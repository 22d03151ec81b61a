import test_tabs { css, open_tab }
import ../views/steps { checker, is_pinned, pin, remove, retype }

with test_tabs

test "an item with nobody eligible gets a checker once someone is found to have heard it" {
  tab = open_tab("/")
  tab.click("Edit Joan Corrigan")
  tab.type("Left early at", "")
  tab.click("Save")
  expect checker(tab, 109) == "Joan Corrigan" and tab.count(css(".unchecked")) == 0
  expect tab.texts(css(".ink-2 .attendance")) == ["Present throughout"]
}

test "a half-filled time out is refused, a blank one is ignored, and one can be removed" {
  tab = open_tab("/")
  tab.click("Edit Wilf Garrick")
  tab.click("Add a time out of the room")
  tab.click("Add a time out of the room")
  tab.type(css("#stepped-out-1"), "21:00")
  tab.click("Save")
  expect tab.is_visible("Give the time the absence ended, such as 19:30 or 7.30pm.")
  tab.type(css("#came-back-1"), "21:02")
  tab.click("Remove time out 1")
  tab.click("Save")
  expect tab.texts(css(".ink-5 .attendance")) == ["Out 21:00–21:02 · Interest in 109"]
}

test "a name that's taken, or leaving before arriving, is refused" {
  tab = open_tab("/")
  tab.click("Edit Dev Batra")
  tab.type("Left early at", "19:00")
  tab.click("Save")
  expect tab.has_text(css(".problem"), "They have to leave after they arrive.")
  tab.type("Name", " ife  EZE")
  tab.click("Save")
  expect tab.is_visible("There’s already a councillor called ife EZE.")
}

test "a time outside the meeting's hours is queried" {
  tab = open_tab("/")
  tab.click("Edit Dev Batra")
  tab.type("Arrived late at", "07:18")
  tab.click("Save")
  expect tab.texts(css(".person .query")) == ["Outside the meeting’s hours: 07:18"]
}

test "a time out at 10.05 in an evening meeting isn't put in the morning" {
  tab = open_tab("/")
  retype(tab, "minute 111", "Ended", "22:30")
  tab.click("Edit Wilf Garrick")
  tab.type("Stepped out at", "10.05")
  tab.type("Came back at", "10.15")
  tab.click("Save")
  expect tab.is_visible("Give the time the absence began, such as 19:30 or 7.30pm.")
  tab.type("Stepped out at", "10.05pm")
  tab.type("Came back at", "10.15pm")
  tab.click("Save")
  expect checker(tab, 111) != "Wilf Garrick"
}

test "someone who's absent or removed has nothing to read" {
  tab = open_tab("/")
  pin(tab, 104, "Dev Batra")
  tab.click("Edit Ife Eze")
  tab.click("Absent from the whole meeting")
  tab.click("Save")
  expect tab.texts(css(".ink-4 .words")) == ["0"] and is_pinned(tab, 104)
  remove(tab, "Dev Batra")
  expect tab.is_visible("The pin on minute 104 has come out, because its checker has been removed.")
  expect not tab.texts(css(".checker")).any(name => name == "Dev Batra" or name == "Ife Eze")
  expect tab.count(css(".signature")) == 10
}

test "a form that was left open doesn't erase what another tab has recorded" {
  (one, other) = (open_tab("/"), open_tab("/"))
  one.click("Edit Ife Eze")
  other.click("Edit Ife Eze")
  other.type("Left early at", "21:20")
  other.click("Save")
  one.click("Save")
  expect one.has_text(css(".problem"), "Another tab has changed this councillor.")
  expect other.texts(css(".ink-4 .attendance")) == ["Left 21:20 · Interest in 106 and 109"]
}

test "marking someone absent by mistake loses none of their times or interests" {
  tab = open_tab("/")
  name = each("Dev Batra", "Joan Corrigan", "Tom Dunphy", "Wilf Garrick")
  (attendance, notes) = (tab.texts(css(".attendance")), tab.texts(css(".notes")))
  for is_absent in [true, false] {
    tab.click("Edit {name}")
    tab.click("Absent from the whole meeting")
    tab.click("Save")
    tab.reload()
    expect tab.has_text(css(".notes"), name) == not is_absent
  }

  expect tab.texts(css(".attendance")) == attendance and tab.texts(css(".notes")) == notes
}

test "an absentee's mistyped time is refused, and shown so that it can be put right" {
  tab = open_tab("/")
  tab.click("Edit Dev Batra")
  tab.type("Arrived late at", "7.20")
  tab.click("Absent from the whole meeting")
  expect not tab.is_visible("Arrived late at")
  tab.click("Save")
  expect tab.is_visible("Give the time they arrived, such as 19:30 or 7.30pm.")
  tab.type("Arrived late at", "7.20pm")
  tab.click("Save")
  expect tab.texts(css(".ink-1 .attendance")) == ["Absent"]
}
