// Short ways to write the values that tests need.
import time { Date, TimeOfDay }
import ./calendar
import ./library { Library }
import ./photos { Person, Photo }
import ./places { Place }
import ./spans { Instant, Span }

fn date(text: Str) -> Date { Date.parse(text) else panic("that isn't a date") }

// Reads a time such as "2019-04-06 14:30:00".
pub fn at(text: Str) -> Instant {
  clock = TimeOfDay.parse(text[11..]) else panic("that isn't a time")
  calendar.start_of(date(text[..10])) + clock.ms_since_midnight() / 1000
}

pub fn range(first: Str, last: Str) -> Span { calendar.days(date(first), date(last)) }

pub fn shot(id: Int, time: Str, place: Place = :flat, people: [Person] = []) -> Photo {
  Photo { id, taken: Span.at(at(time)), place, people }
}

pub fn scan(id: Int, first: Str, last: Str, place: Place = :flat, people: [Person] = []) -> Photo {
  Photo { id, taken: range(first, last), place, people }
}

pub fn ids(photos: [Photo]) -> List<Int> { photos.map(photo => photo.id) }
