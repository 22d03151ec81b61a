test "a time can be typed in any of the usual ways" {
  typed = each("19:30", "19.30", "1930", " 19:30 ", "7.30pm", "7:30 PM", "07:30pm")
  expect parse(typed) == 19 * 60 + 30
}

test "what isn't plainly one time is refused" {
  typed =
    each("", "7.30", "730", "19", "19:3", "19:60", "24:00", "13pm", "0am", "-1:30", "pm", "é:30")
  expect parse(typed) is none
}

test "every time on the twelve-hour clock is read rightly, and is refused without its am or pm" {
  for minute in day_start..day_end {
    hour = minute / 60 % 24
    face = "{(hour + 11) % 12 + 1}.{(minute % 60).zero_pad(2)}"
    expect parse(if hour < 12 { "{face}am" } else { "{face}pm" }) == minute
    expect parse(face) is none
  }
}

test "every time on the 24-hour clock is read rightly, and with a dot if it could be no other" {
  for minute in day_start..day_end {
    expect parse(show(minute).replace(":", "")) == minute
    if minute / 60 is not 10..=12 { expect parse(show(minute).replace(":", ".")) == minute }
  }
}

test "noon and midnight are told apart" {
  expect parse("12pm") == 12 * 60
  expect parse("12am") == 24 * 60
  expect parse("9.05am") == 9 * 60 + 5
}

test "the small hours come after the evening" {
  expect at(23, 50) < at(0, 10) < at(4, 59)
  expect show(at(0, 10)) == "00:10"
}

test "every time reads back as it's shown" {
  for minute in day_start..day_end { expect parse(show(minute)) == minute }
}

test "spans that only touch don't overlap" {
  first = Span { from: at(19, 0), to: at(19, 10) }
  expect not first.overlaps(Span { from: at(19, 10), to: at(19, 20) })
  expect first.overlaps(Span { from: at(19, 9), to: at(19, 20) })
}

test "nothing that's typed makes it panic" (typed: Text) { _ = parse(typed) }
