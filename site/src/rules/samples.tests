// Short ways to write the values that tests need.
import time { Date, TimeOfDay }
import ./calendar
import ./spans { Instant, Span }

fn date(text: Str) -> Date { Date.parse(text) else panic("that isn't a date") }

// Reads a time such as "2019-04-06 14:30:00".
pub fn at(text: Str) -> Instant {
  clock = TimeOfDay.parse(text[11..]) else panic("that isn't a time")
  calendar.start_of(date(text[..10])) + clock.ms_since_midnight() / 1000
}

pub fn range(first: Str, last: Str) -> Span { calendar.days(date(first), date(last)) }
