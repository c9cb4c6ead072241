// Short ways to write the values that tests need.
import time { Date, TimeOfDay }
import ./calendar
import ./library { Library }
import ./photos { Person, Photo }
import ./places { Place }
import ./spans { Instant, Span }

fn date(text: Str) -> Date { Date.parse(text) else panic("that isn't a date") }

// Reads a time such as "2019-04-06 14:30:00".
pub fn at(text: Str) -> Instant {
  clock = TimeOfDay.parse(text[11..]) else panic("that isn't a time")
  calendar.start_of(date(text[..10])) + clock.ms_since_midnight() / 1000
}

pub fn range(first: Str, last: Str) -> Span { calendar.days(date(first), date(last)) }

pub fn shot(id: Int, time: Str, place: Place = :flat, people: [Person] = []) -> Photo {
  Photo { id, taken: Span.at(at(time)), place, people }
}

pub fn scan(id: Int, first: Str, last: Str, place: Place = :flat, people: [Person] = []) -> Photo {
  Photo { id, taken: range(first, last), place, people }
}

pub fn ids(photos: [Photo]) -> List<Int> { photos.map(photo => photo.id) }

pub const the_move = 2
pub const the_dog = 7

pub fn small_library() -> Library {
  Library([
    shot(1, "2016-01-10 12:00:00", :flat, [:maya]),
    shot(the_move, "2016-08-20 14:00:00", :house, [:ana]),
    shot(3, "2016-08-20 15:00:00", :house, [:ana]),
    shot(4, "2016-08-20 21:00:00", :house, [:ana, :maya]),
    shot(5, "2018-02-28 12:00:00", :garden, [:maya]),
    shot(6, "2018-07-01 12:00:00", :beach, [:maya]),
    shot(the_dog, "2019-04-06 12:00:00", :house, [:biscuit]),
    shot(8, "2019-04-06 13:00:00", :house, [:biscuit]),
    shot(9, "2019-12-25 12:00:00", :house, [:maya, :biscuit]),
    scan(10, "2016-01-01", "2016-11-30", :farm, [:rose]),
    scan(11, "2016-01-01", "2016-12-01", :farm, [:rose]),
    scan(12, "2019-02-28", "2019-10-31", :farm, [:rose]),
  ])
}
