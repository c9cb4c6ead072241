// Days, months and seasons.
import time { Date }
import ./spans { Instant, Span, covers, is_tidy }

pub const minute = 60
pub const hour = 60 * minute
pub const day = 24 * hour

pub table Season | label: Str | months: Str {
  winter         | "Winter"   | "December to February"
  spring         | "Spring"   | "March to May"
  summer         | "Summer"   | "June to August"
  autumn         | "Autumn"   | "September to November"
}

table season_of_month(month: time.Month) -> Season {
  3..=5  => :spring
  6..=8  => :summer
  9..=11 => :autumn
  else   => :winter
}

pub fn date_of(instant: Instant) -> Date { Date.from_day_number(instant.floor_div(day)) }

pub fn hour_of(instant: Instant) -> Int { instant.floor_mod(day) / hour }

pub fn season_of(instant: Instant) -> Season {
  // Each season has three months, and winter's begin with December.
  claim result == [Season.winter, :spring, :summer, :autumn][date_of(instant).month % 12 / 3]

  season_of_day(instant.floor_div(day))
}

fn season_of_day(number: time.DayNumber) -> Season {
  season_of_month(Date.from_day_number(number).month)
}

pub fn start_of(date: Date) -> Instant { date.day_number() * day }

// From the first second of one day to the last second of another.
pub fn days(first: Date, last: Date) -> Span {
  Span { first: start_of(first), last: start_of(last) + day - 1 }
}

// The parts of `bounds` that fall in any of the seasons.
pub fn in_seasons(bounds: Span, seasons: [Season]) -> List<Span> {
  claim every t: Instant {
    covers(result, t) == (bounds.has(t) and seasons.has(season_of(t)))
  }

  claim is_tidy(result)

  var dates = List<Span>()
  var run_start = bounds.first.floor_div(day)
  for number in bounds.first.floor_div(day)..=bounds.last.floor_div(day) {
    invariant run_start <= number
    invariant is_tidy(dates) and every span in dates { span.last + 1 < run_start * day }
    invariant every t: Instant {
      if bounds.has(t) and t < number * day {
        seasons.has(season_of(t)) == (covers(dates, t) or t >= run_start * day)
      } else {
        not covers(dates, t)
      }
    }

    if seasons.has(season_of_day(number)) { continue }
    dates.extend(bounds.between(run_start * day, number * day - 1))
    run_start = number + 1
  }

  dates + bounds.between(run_start * day, bounds.last)
}
