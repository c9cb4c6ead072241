// Occasions that are worth a name, found from the photos alone.
import ./calendar
import ./library { Library, Occasion }
import ./photos { Photo }

pub data TurningPoint { occasion: Occasion, reason: Text }

// A print's date is too vague to say that it came first, so only dated occasions count. Nor do the
// firsts of the library's first year, when everything is new.
pub fn find(library: Library) -> List<TurningPoint> {
  dated = library.occasions.filter(occasion => not occasion.is_prints())
  largest = dated
    .max_by(occasion => occasion.stacks.count(stack => is_on_first_day(stack[0], occasion)))
    ?.id()
  var points = List<TurningPoint>(), seen = Set<Text>()
  for occasion in dated {
    news = occasion.photos.flat_map(features).filter(feature => not seen.has(feature))
    for feature in news { seen.add(feature) }

    if occasion.id() == largest {
      points.push(TurningPoint { occasion, reason: "The most photographed day" })
    } else if news.first() is some(feature) and occasion.year() > dated[0].year() {
      points.push(TurningPoint { occasion, reason: "First dated photos {feature}" })
    }
  }

  points
}

fn is_on_first_day(photo: Photo, occasion: Occasion) -> Bool {
  calendar.date_of(photo.taken.first) == calendar.date_of(occasion.photos[0].taken.first)
}

fn features(photo: Photo) -> List<Text> {
  photo.people.map(person => "of {person.label}") + [Text(photo.place.at)]
}
