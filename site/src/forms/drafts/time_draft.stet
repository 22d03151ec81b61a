// A time as it's typed into a form.
import ../../rules/clock { Minute, Span, show }
import ../../rules/meeting { Meeting }
import ./problem { Problem }

// A field for a time. It has its own note of what it opened with, since a time out can change rows.
pub data TimeDraft { text: Text = "", shown: Minute? = none }

pub fn draft_of_time(shown: Minute?) -> TimeDraft {
  TimeDraft { text: shown.map(minute => show(minute)) else "", shown }
}

// Whether it's newly typed, and one such as 10:15, which could be meant for either half of the day.
pub fn TimeDraft.is_ambiguous(self) -> Bool {
  minute = clock.parse(@text) else return false
  minute != @shown
    and clock.at(10, 0) <= minute <= clock.at(12, 59)
    and @text.trim() == show(minute)
}

// Refuses an ambiguous time, if this is an evening meeting.
pub fn check_for_the_evening(meeting: Meeting, times: [TimeDraft]) {
  claim succeeds == not (meeting.is_in_the_evening() and times.any(it => it.is_ambiguous()))

  if not meeting.is_in_the_evening() { return }
  doubted = times.first_where(it => it.is_ambiguous()) else return
  minute = clock.parse(doubted.text) else panic("an ambiguous time can be read")
  night = show(minute + 12 * 60)
  day = "{show(minute)}{if minute < clock.at(12, 0) { "am" } else { "pm" }}"
  fail Problem {
    text: "This is an evening meeting. Type {night} for the night, or {day} for the day.",
  }
}

pub fn read_time(typed: TimeDraft, when: Str) -> Minute {
  clock.parse(typed.text)
    else fail Problem { text: "Give the time {when}, such as 19:30 or 7.30pm." }
}

pub fn read_time_if_given(typed: TimeDraft, when: Str) -> Minute? {
  if typed.text.is_blank() { none } else { read_time(typed, when) }
}

pub fn read_span(typed_from: TimeDraft, typed_to: TimeDraft, what: Str) -> Span {
  (from, to) = (read_time(typed_from, "{what} began"), read_time(typed_to, "{what} ended"))
  if from >= to {
    fail Problem { text: "The end of {what} has to be at least a minute after its start." }
  }

  Span { from, to }
}
