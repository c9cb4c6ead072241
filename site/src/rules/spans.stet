// Stretches of time, and sets of dates that are made of them.

// Seconds since 1970 on the family's own clock, within the years that the calendar knows.
pub type Instant = Int where -62_167_219_200 <= it <= 253_402_300_799

// Both ends are included, so a span is never empty.
pub data Span { first: Instant, last: Instant } where first <= last

pub fn Span.at(instant: Instant) -> Span { Span { first: instant, last: instant } }

pub fn Span.has(self, instant: Int) -> Bool { @first <= instant <= @last }

pub fn Span.middle(self) -> Instant { @first + (@last - @first) / 2 }

// The part of this span from `first` to `last`, as a set of dates, which may be empty.
pub fn Span.between(self, first: Int, last: Int) -> List<Span> {
  claim every t: Instant { covers(result, t) == (@has(t) and first <= t <= last) }

  (start, end) = (max(first, @first), min(last, @last))
  if start <= end { [Span { first: start, last: end }] } else { [] }
}

pub fn covers(dates: [Span], instant: Instant) -> Bool { dates.any(span => span.has(instant)) }

// Whether any part of this span is among the dates.
pub fn Span.touches(self, dates: [Span]) -> Bool {
  claim result == (any t: Instant { @has(t) and covers(dates, t) })

  dates.any(other => other.first <= @last and @first <= other.last)
}

pub fn intersect(these: [Span], those: [Span]) -> List<Span> {
  claim every t: Instant { covers(result, t) == (covers(these, t) and covers(those, t)) }

  var shared = List<Span>()
  for this in these {
    for that in those { shared.extend(this.between(that.first, that.last)) }
  }

  shared
}
