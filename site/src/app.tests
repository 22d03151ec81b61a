import test_tabs { css, open_tab }

with test_tabs

test "the sample opens with a checker in the margin of each item" {
  tab = open_tab("/")
  expect tab.is_visible("Ordinary meeting, Tuesday 5 January 2027")
  expect tab.texts(css("#minute-105 h3")) == ["105 Budget and precept"]
  expect tab.texts(css("#minute-105 .particulars")) == ["19:52–20:25 · 760 words"]
  expect tab.count(css(".minute")) == 11 and tab.count(css(".checker")) == 11
  expect tab.texts(css("#minute-109 .checker")) == ["Nobody eligible"]
  expect tab.count(css(".stamp")) == 1
}
