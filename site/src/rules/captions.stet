// Dates, photos and occasions in words.
import time { Date }
import ./calendar
import ./library { Occasion }
import ./photos { Photo, Thing }
import ./spans { Span }

const weekdays: List<Text> = [
  "Monday", "Tuesday", "Wednesday", "Thursday", "Friday", "Saturday", "Sunday",
]

// Joins words as in "Ana, Maya and Theo".
pub fn listed(words: [Text], conjunction: Str = "and") -> Text {
  if words.size < 2 { return words.join("") }
  "{words[..words.size - 1].join(", ")} {conjunction} {words[words.size - 1]}"
}

fn month(date: Date) -> Text { time.month_names[date.month - 1].first_bytes(3) }

fn day(date: Date) -> Text { "{date.day} {month(date)} {date.year}" }

// The shortest way to name the days that a span touches.
pub fn dates(span: Span) -> Text {
  (first, last) = (calendar.date_of(span.first), calendar.date_of(span.last))
  if first == last { return day(first) }
  if first.day == 1 and last == last.year_month().last_day() { return whole_months(first, last) }
  if first.year_month() == last.year_month() { return "{first.day}–{day(last)}" }
  "{day(first)} – {day(last)}"
}

fn whole_months(first: Date, last: Date) -> Text {
  if first.month == 1 and last.month == 12 {
    return if first.year == last.year { "{first.year}" } else { "{first.year}–{last.year}" }
  }

  if first.year != last.year {
    return "{month(first)} {first.year} – {month(last)} {last.year}"
  }

  if first.month != last.month { return "{month(first)}–{month(last)} {last.year}" }
  "{month(first)} {first.year}"
}

pub fn photo_date(photo: Photo) -> Text {
  if photo.is_print() { return "About {dates(photo.taken)}" }
  clock = time.TimeOfDay.from_ms_since_midnight(photo.taken.first.floor_mod(calendar.day) * 1000)
  "{dates(photo.taken)}, {clock.hour.zero_pad(2)}:{clock.minute.zero_pad(2)}:{clock.second.zero_pad(2)}"
}

pub fn photo_title(photo: Photo) -> Text {
  "{listed(photo.people.map(person => Text(person.label)))} {photo.place.at}"
}

pub fn photo_label(photo: Photo) -> Text { "{photo_title(photo)}, {photo_date(photo)}" }

pub fn occasion_date(occasion: Occasion) -> Text {
  if occasion.is_prints() { "About {dates(occasion.span())}" } else { dates(occasion.span()) }
}

pub fn occasion_title(occasion: Occasion) -> Text {
  cover = occasion.cover()
  if occasion.is_prints() { return "Prints taken {cover.place.at}" }
  weekday = weekdays[calendar.date_of(cover.taken.first).weekday() - 1]
  "{if cover.thing == :snapshot { weekday[..] } else { cover.thing.title }} {cover.place.at}"
}
