// Morning, afternoon and evening. Their hours come round thousands of times in the library's years,
// so they're kept beside a set of dates, and never listed as spans.
import ./calendar { day, hour }
import ./spans { Instant, Span, covers, is_tidy }

pub table DayPart | label: Str  | hours: Str       | first_hour: Int | last_hour: Int {
  morning         | "Morning"   | "05:00 to 11:59" | 5               | 11
  afternoon       | "Afternoon" | "12:00 to 16:59" | 12              | 16
  evening         | "Evening"   | "17:00 to 04:59" | 17              | 4
}

pub fn part_of(instant: Instant) -> DayPart {
  // Every second is in just one part, so they neither overlap nor leave a gap.
  spec clock = instant.floor_mod(86_400)
  claim (result == :morning) == (5 * 3600 <= clock < 12 * 3600)
  claim (result == :afternoon) == (12 * 3600 <= clock < 17 * 3600)
  claim (result == :evening) == (clock >= 17 * 3600 or clock < 5 * 3600)

  now = calendar.hour_of(instant)
  DayPart.all.last_where(part => part.first_hour <= now) else :evening
}

// The earliest moment in this part of a day that isn't before `instant`.
fn DayPart.first_from(self, instant: Instant) -> Int {
  if part_of(instant) == self { return instant }
  instant + (@first_hour * hour - instant).floor_mod(day)
}

// The latest moment in this part of a day that isn't after `instant`.
fn DayPart.last_until(self, instant: Instant) -> Int {
  if part_of(instant) == self { return instant }
  instant - (instant + 1 - (@last_hour + 1) * hour).floor_mod(day)
}

// Whether any moment of the span is in one of the parts.
pub fn touches_day_parts(span: Span, parts: [DayPart]) -> Bool {
  claim result == (any t: Instant { span.has(t) and parts.has(part_of(t)) })
  claim if span.last - span.first >= day - 1 { result != parts.is_empty() }

  parts.any(part => part.first_from(span.first) <= span.last)
}

// Shortens each span until it starts and ends in one of the parts, and drops any that can't.
pub fn trim(dates: [Span], parts: [DayPart]) -> List<Span> {
  claim every t: Instant {
    if parts.has(part_of(t)) { covers(result, t) == covers(dates, t) }
  }

  claim every t: Instant {
    if covers(result, t) { covers(dates, t) }
  }

  claim every span in result {
    parts.has(part_of(span.first)) and parts.has(part_of(span.last))
  }

  claim if is_tidy(dates) { is_tidy(result) }

  var trimmed = List<Span>()
  for span in dates { trimmed.extend(trim_span(span, parts)) }
  trimmed
}

fn trim_span(span: Span, parts: [DayPart]) -> List<Span> {
  first = parts.map(part => part.first_from(span.first)).min() else return []
  last = parts.map(part => part.last_until(span.last)).max() else return []
  span.between(first, last)
}
