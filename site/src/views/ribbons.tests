import test_tabs { BrowserTab, css, open_tab }

with test_tabs

// Reads one councillor's ribbon back from the page, as in "in 12, out 7, in 14".
fn drawn(tab: BrowserTab, row: Str, lane: Int) -> Text {
  pieces = "{row} .lane:nth-child({lane}) > :is(.silk, .gap)"
  var parts = List<Text>()
  for at in 1..=tab.count(css(pieces)) {
    piece = css("{pieces}:nth-child({at})")
    minutes = (tab.attribute(piece, "style") else "").replace("flex-grow:", "").replace(";", "")
    is_in = (tab.attribute(piece, "class") else "").contains("silk")
    parts.push("{if is_in { "in" } else { "out" }} {minutes.trim()}")
  }

  parts.join(", ")
}

test "each ribbon breaks just where its councillor was out" {
  tab = open_tab("/")
  expect tab.texts(css(".head")) == ["Ashby", "Batra", "Corrigan", "Dunphy", "Eze", "Garrick"]
  expect drawn(tab, "#minute-103", 2) == "out 8, in 10"
  expect drawn(tab, "#minute-104", 4) == "out 24"
  expect drawn(tab, "#minute-105", 6) == "in 12, out 7, in 14"
  expect drawn(tab, ".pause", 1) == "in 10"
  expect drawn(tab, "#minute-107", 3) == "in 6, out 6"
  expect tab.count(css(".tail")) == 5 and tab.count(css(".lane:nth-child(3) .tail")) == 0
}

test "an interest is marked, and breaks the ribbon only of someone who withdrew" {
  tab = open_tab("/")
  expect drawn(tab, "#minute-106", 1) == "out 11" and drawn(tab, "#minute-106", 5) == "in 11"
  expect tab.count(css("#minute-106 .interest")) == 2
  expect tab.texts(css("#minute-106 .notes")) == [
    "Margaret Ashby declared an interest and withdrew. Ife Eze declared an interest and stayed.",
  ]
}

test "the seal is on the checker's ribbon" {
  tab = open_tab("/")
  expect tab.texts(css("#minute-105 .checker")) == ["Joan Corrigan"]
  expect tab.count(css("#minute-105 .lane:nth-child(3) .seal")) == 1
  expect tab.count(css(".minute .seal")) == 10
}

test "comings and goings are noted under the item that they interrupted" {
  tab = open_tab("/")
  expect tab.texts(css("#minute-103 .notes")) == ["Dev Batra arrived at 19:18."]
  expect tab.texts(css("#minute-105 .notes")) == ["Wilf Garrick stepped out from 20:04 to 20:11."]
  expect tab.texts(css("#minute-107 .notes")) == ["Joan Corrigan left at 20:52."]
  expect tab.is_visible("Between items, 20:25–20:35")
    and tab.is_visible("The meeting closed at 21:30.")
}
