// Occasions that are worth a name, found from the photos alone.
import ./calendar
import ./library { Library, Occasion }
import ./photos { Photo }

pub data TurningPoint { occasion: Occasion, reason: Text }

// A print's date is too vague to say that it came first, so only dated occasions count. Nor do the
// firsts of the library's first year, when everything is new.
pub fn find(library: Library) -> List<TurningPoint> {
  dated = library.occasions.filter(occasion => not occasion.is_prints())
  largest = dated.filter(lasts_a_day).max_by(occasion => occasion.stacks.size)?.id()
  var points = List<TurningPoint>(), seen = Set<Text>()
  for occasion in dated {
    news = occasion.photos.flat_map(features).filter(feature => not seen.has(feature))
    for feature in news { seen.add(feature) }

    if occasion.id() == largest {
      points.push(TurningPoint { occasion, reason: "A much-photographed day" })
    } else if news.first() is some(feature) and middle_year(occasion) > middle_year(dated[0]) {
      points.push(TurningPoint { occasion, reason: "First dated photos {feature}" })
    }
  }

  points
}

fn middle_year(occasion: Occasion) -> Int { calendar.date_of(occasion.span().middle()).year }

fn lasts_a_day(occasion: Occasion) -> Bool {
  occasion.span().last - occasion.span().first < calendar.day
}

fn features(photo: Photo) -> List<Text> {
  photo.people.map(person => "of {person.label}") + [Text(photo.place.at)]
}
