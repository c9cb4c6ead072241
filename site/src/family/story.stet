// The fixed points in the made-up family's life.
import time { Date }
import ../rules/calendar
import ../rules/photos { Person }
import ../rules/places { Place }
import ../rules/spans { Instant }

pub const wedding_day = date(2008, 6, 14)
pub const moving_day = date(2016, 8, 20)
pub const snowman_day = date(2018, 2, 3)
pub const dog_day = date(2019, 4, 6)

pub fn date(year: Int, month: Int, day: Int) -> Date {
  Date.of(year, month, day) else panic("the story has a day that doesn't exist")
}

pub table birthday(person: Person) -> Date {
  :dad     => date(1979, 10, 12)
  :ana     => date(1981, 1, 23)
  :maya    => date(2011, 5, 9)
  :theo    => date(2014, 9, 27)
  :rose    => date(1950, 3, 16)
  :joe     => date(1947, 11, 19)
  :priya   => date(1984, 6, 2)
  :biscuit => date(2019, 1, 30)
}

pub fn is_in_family(person: Person, day: Date) -> Bool {
  day >= if person == :biscuit { dog_day } else { birthday(person) }
}

pub fn age_in_years(person: Person, instant: Instant) -> F64 {
  F64(instant - calendar.start_of(birthday(person))) / F64(calendar.day) / 365.25
}

pub fn home_on(day: Date) -> Place {
  if day < moving_day { :flat } else { :house }
}
