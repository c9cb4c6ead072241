// Short ways to write the values that tests need.
import time { Date, TimeOfDay }
import ./calendar
import ./library { Library }
import ./photos { Person, Photo }
import ./places { Place }
import ./spans { Instant, Span }

fn date(text: Str) -> Date { Date.parse(text) else panic("that isn't a date") }

// Reads a time such as "2019-04-06 14:30:00".
pub fn at(text: Str) -> Instant {
  clock = TimeOfDay.parse(text[11..]) else panic("that isn't a time")
  calendar.start_of(date(text[..10])) + clock.ms_since_midnight() / 1000
}

pub fn range(first: Str, last: Str) -> Span { calendar.days(date(first), date(last)) }

pub fn shot(id: Int, time: Str, place: Place = :flat, people: [Person] = []) -> Photo {
  Photo { id, taken: Span.at(at(time)), place, people }
}

pub fn scan(id: Int, first: Str, last: Str, place: Place = :flat, people: [Person] = []) -> Photo {
  Photo { id, taken: range(first, last), place, people }
}

pub fn ids(photos: [Photo]) -> List<Int> { photos.map(photo => photo.id) }

pub const the_move = 2
pub const the_dog = 7

pub fn small_library() -> Library {
  Library([
    shot(1, "2016-01-10 12:00:00", :flat, [:maya]),
    shot(the_move, "2016-08-20 14:00:00", :house, [:ana]),
    shot(3, "2016-08-20 15:00:00", :house, [:ana]),
    shot(4, "2016-08-20 21:00:00", :house, [:ana, :maya]),
    shot(5, "2018-02-28 12:00:00", :garden, [:maya]),
    shot(6, "2018-07-01 12:00:00", :beach, [:maya]),
    shot(the_dog, "2019-04-06 12:00:00", :house, [:biscuit]),
    shot(8, "2019-04-06 13:00:00", :house, [:biscuit]),
    shot(9, "2019-12-25 12:00:00", :house, [:maya, :biscuit]),
    scan(10, "2016-01-01", "2016-11-30", :farm, [:rose]),
    scan(11, "2016-01-01", "2016-12-01", :farm, [:rose]),
    scan(12, "2019-02-28", "2019-10-31", :farm, [:rose]),
  ])
}

// What a generated roll is made of. The pauses lie on each side of the limits, and there are few
// places and people, so that ties and near misses are common.
pub table Pause | seconds: Int {
  instant       | 0
  burst         | 3
  over_burst    | 4
  at_home       | 4 * 3600
  over_at_home  | 4 * 3600 + 1
  away          | 30 * 3600
  over_away     | 30 * 3600 + 1
  around        | 60 * 86_400
}

pub table Vagueness | seconds: Int {
  exact             | 0
  day               | 86_400
  months            | 100 * 86_400
}

pub table Spot | place: Place {
  home         | :flat
  near_home    | :canal
  away         | :beach
}

pub data Step { pause: Pause, vagueness: Vagueness, spot: Spot, has_maya: Bool }
pub type Steps = List<Step> where 1 <= it.size <= 12

// The roll starts in the last second of a winter.
pub fn roll_of(steps: [Step]) -> List<Photo> {
  var roll = List<Photo>(), now = at("2016-02-29 23:59:59")
  for i, step in steps {
    now += step.pause.seconds
    roll.push(Photo {
      id: i + 1,
      taken: Span { first: now, last: now + step.vagueness.seconds },
      place: step.spot.place,
      people: if step.has_maya { [:maya] } else { [] },
    })
  }

  roll
}
