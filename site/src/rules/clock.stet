// Times on the day of a meeting, to the minute.
import json { Json }

const minutes_a_day = 24 * 60

// A meeting's day runs from five in the morning, so that a sitting can go on past midnight.
pub const day_start = 5 * 60
pub const day_end = day_start + minutes_a_day

// It counts from the midnight before the meeting, so 00:15 that night is 24 * 60 + 15.
pub type Minute = Int where day_start <= it < day_end

// A span has the minute `from` and not the minute `to`, so one can end just as the next begins.
pub data Span { from: Minute, to: Minute } where from < to
pub Span is Json

pub fn Span.minutes(self) -> Int { @to - @from }

pub fn Span.has(self, minute: Int) -> Bool { @from <= minute < @to }

pub fn Span.overlaps(self, other: Span) -> Bool { @from < other.to and other.from < @to }

pub fn Span.text(self) -> Text { "{show(@from)}–{show(@to)}" }

pub fn at(hour: Int, minute: Int) -> Minute {
  require 0 <= hour < 24 and 0 <= minute < 60

  since_midnight = hour * 60 + minute
  if since_midnight < day_start { since_midnight + minutes_a_day } else { since_midnight }
}

pub fn show(minute: Minute) -> Text {
  "{(minute / 60 % 24).zero_pad(2)}:{(minute % 60).zero_pad(2)}"
}

// Reads "19:30", "19.30", "1930", "7.30pm" or "7pm". It refuses a bare "7.30" or "10.15", which a
// clerk may mean for the evening. Read as the morning, it would put a latecomer in the room.
pub fn parse(typed: Str) -> Minute? {
  text = typed.trim().lower_ascii()
  if text.strip_suffix("am") is some(rest) { return parse_twelve_hour(rest.trim(), 0) }
  if text.strip_suffix("pm") is some(rest) { return parse_twelve_hour(rest.trim(), 12) }

  digits = text.replace(".", ":")
  (hour, minute) = match digits.cut(':') {
    (hours, some(minutes)) if hours.size == 2 => (try number(hours), try two_digits(minutes))
    (both, none) if both.size == 4 => ((try number(both)) / 100, (try number(both)) % 100)
    else => return none
  }

  if text.has('.') and 10 <= hour <= 12 { return none }
  if 0 <= hour < 24 and 0 <= minute < 60 { at(hour, minute) } else { none }
}

// A form shows each time and reads it again, so this is what keeps it from drifting.
pub proof fn reads_back(minute: Minute) {
  claim parse(show(minute)) == minute and not show(minute).is_blank()

  prove not show(minute).trim().lower_ascii().has('.')
}

fn parse_twelve_hour(text: Str, hours_to_add: Int) -> Minute? {
  digits = text.replace(".", ":")
  (hours, minutes) = digits.cut(':')
  (hour, minute) = (try number(hours), try two_digits(minutes else "00"))
  if 1 <= hour <= 12 and 0 <= minute < 60 { at(hour % 12 + hours_to_add, minute) } else { none }
}

fn number(digits: Str) -> Int? { digits.parse_digits(10) }

fn two_digits(digits: Str) -> Int? {
  if digits.size == 2 { number(digits) } else { none }
}
