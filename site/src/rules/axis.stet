// The timeline's scale. Every month is one unit wide, so that the years line up with their labels.
import time
import ./calendar
import ./photos { Photo }
import ./spans { Instant, Span }

pub data Axis { first_year: Int, last_year: Int }

pub fn Axis.of(span: Span) -> Axis {
  Axis {
    first_year: calendar.date_of(span.first).year,
    last_year: calendar.date_of(span.last).year,
  }
}

pub fn Axis.months(self) -> Int { (@last_year - @first_year + 1) * 12 }

fn Axis.month_of(self, instant: Instant) -> Int {
  date = calendar.date_of(instant)
  (date.year - @first_year) * 12 + date.month - 1
}

pub fn Axis.position(self, instant: Instant) -> F64 {
  date = calendar.date_of(instant)
  elapsed = instant - calendar.start_of(date.with_day(1))
  length = time.days_in_month(date.year, date.month) * calendar.day
  F64(@month_of(instant)) + F64(elapsed) / F64(length)
}

// How many of the photos were taken in each month. A print has no one month, so it isn't counted.
pub fn Axis.tally(self, photos: [Photo]) -> List<Int> {
  var counts = List.filled(@months(), 0)
  for photo in photos {
    if not photo.is_print() { counts[@month_of(photo.taken.first)] += 1 }
  }

  counts
}
