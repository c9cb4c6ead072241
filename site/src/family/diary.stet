// What the family did, year by year. The library never sees these outings, and has to work out its
// own occasions from the photos.
import random { Rng }
import time { Date }
import ../rules/calendar { Season }
import ../rules/photos { Person, Thing }
import ../rules/places { Place }
import ./story { birthday, date, home_on, moving_day }

const household: List<Person> = [:dad, :ana, :maya, :theo, :biscuit]

pub data Outing {
  day: Date,
  place: Place,
  thing: Thing = :snapshot,
  hour: Int = 11,
  shots: Int = 7,
  invited: List<Person> = household,
}

pub fn outings(edit rng: Rng) -> List<Outing> {
  var planned = great_days()
  for year in 2008..=2026 {
    planned += traditions(year) + holidays(edit rng, year) + weekends(edit rng, year)
  }

  // When two plans fall on one day, the one that was made first wins.
  var by_day = Map<Date, Outing>()
  for outing in planned {
    if not by_day.has(outing.day) { by_day[outing.day] = outing }
  }

  by_day.values().sorted_by(outing => outing.day)
}

fn party(day: Date, place: Place, thing: Thing, shots: Int = 9) -> Outing {
  Outing { day, place, thing, hour: 13, shots, invited: Person.all }
}

fn great_days() -> List<Outing> {
  [
    party(story.wedding_day, :farm, :wedding, shots: 24),
    party(birthday(:maya), :flat, :balloons),
    party(birthday(:theo), :flat, :balloons),
    Outing { day: moving_day, place: :house, thing: :boxes, shots: 12 },
    Outing { day: date(2016, 9, 5), place: :school, hour: 8, invited: [:ana, :maya] },
    Outing { day: story.snowman_day, place: :garden, thing: :snowman, invited: [:maya, :theo] },
    Outing { day: story.dog_day, place: :house, thing: :basket, shots: 14 },
    Outing { day: date(2019, 9, 4), place: :school, hour: 8, invited: [:maya, :theo] },
  ]
}

fn traditions(year: Int) -> List<Outing> {
  (halloween, christmas) = (date(year, 10, 31), date(year, 12, 25))
  var kept: List<Outing> = [
    Outing { day: halloween, place: home_on(halloween), thing: :pumpkins, hour: 18, shots: 4 },
    party(christmas, home_on(christmas), :christmas),
    Outing { day: date(year, 12, 31), place: :town, thing: :fireworks, hour: 23, shots: 5 },
  ]

  for child in [Person.maya, :theo] {
    born = birthday(child)
    day = date(year, born.month, born.day)
    if day > born { kept.push(party(day, home_on(day), :cake)) }
  }

  kept
}

fn holidays(edit rng: Rng, year: Int) -> List<Outing> {
  start = rng.between(4, 22)
  var days = List<Outing>()
  for night in 0..rng.between(3, 5) {
    (place, thing) = summer_plan(year % 3 == 0, night)
    days.push(Outing { day: date(year, 7, start + night), place, thing, hour: 10 + night * 2 })
    if year % 4 == 1 and night < 3 {
      days.push(Outing { day: date(year, 2, start + night), place: :mountains, thing: :sled })
    }
  }

  days
}

table summer_plan(is_camping: Bool, night: Int) -> (Place, Thing) {
  true  | _ => (:lake, :tent)
  false | 2 => (:harbor, :snapshot)
  false | _ => (:beach, :sandcastle)
}

fn weekends(edit rng: Rng, year: Int) -> List<Outing> {
  var days = List<Outing>()
  for day in date(year, 1, 1).through(date(year, 12, 31)) {
    if day.weekday() < 6 or not rng.chance(0.3) { continue }
    place = pick(edit rng, haunts(day))
    thing = pick(edit rng, pastimes(place, calendar.season_of(calendar.start_of(day))))
    var invited = household
    if place == :farm { invited += [:rose, :joe] } else if rng.chance(0.12) { invited.push(:priya) }
    days.push(Outing {
      day,
      place,
      thing,
      hour: rng.between(9, 16),
      shots: rng.between(2, 7),
      invited,
    })
  }

  days
}

fn haunts(day: Date) -> List<Place> {
  if day < moving_day {
    return [:flat, :flat, :canal, :canal, :canal, :town, :woods, :farm]
  }

  [:house, :garden, :garden, :common, :common, :woods, :town, :farm]
}

table pastimes(place: Place, season: Season) -> List<Thing> {
  :flat or :house or :town | _       => [:snapshot]
  _                        | :winter => [:snapshot, :snowman, :sled]
  :woods                   | _       => [:snapshot, :snapshot, :picnic]
  _                        | :summer => [:snapshot, :picnic, :ball]
  _                        | _       => [:snapshot, :snapshot, :kite, :ball]
}

fn pick<T: Copy>(edit rng: Rng, choices: [T]) -> T { choices[rng.below(choices.size)] }
