// The sentences that the page makes from the record.
import time
import ./meeting { Heading }

const weekdays = ["Monday", "Tuesday", "Wednesday", "Thursday", "Friday", "Saturday", "Sunday"]

pub fn long_date(date: time.Date) -> Text {
  "{weekdays[date.weekday() - 1]} {date.day} {time.month_names[date.month - 1]} {date.year}"
}

pub fn words(count: Int) -> Text { count.with_noun("word", "words") }

pub fn occasion(heading: Heading) -> Text {
  parts: List<Text> = [heading.title, heading.date.map(date => long_date(date)) else ""]
  parts.filter(part => not part.is_empty()).join(", ")
}
