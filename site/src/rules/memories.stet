// What someone may remember about a picture, and the dates that each one leaves.
//
// Two methods decide whether a photo fits a memory, and it has to pass both:
// - `suits` looks at what's in the photo and where it was taken, and never at its date.
// - `allows` looks at a moment, and only a season, a landmark or a time of day can refuse one.
//
// Three say which dates are still possible, for the timeline and for naming contradictions:
// - `leaves` is the rule. It's `allows`, kept to the library's dates, plus what the photos tell:
//   "with Biscuit" allows any moment, but leaves only those from his first photo to his last.
// - `dates` and `leaves_part` are how the code works that out. A moment is left exactly when it's
//   in the spans of the first, and at a time of day that the second accepts.
import json { Json }
import ./calendar { Season, season_of }
import ./day_parts { DayPart, part_of }
import ./library { Library, Occasion }
import ./photos { Headcount, Person, Photo, Thing, extent }
import ./places { Place, Setting }
import ./spans { Instant, Span, covers, is_tidy }
import ./things { could_be_seen }

pub const days_around = 60

pub table Side | label: Str {
  before       | "Before"
  around       | "Around"
  after        | "After"
}

// Where a memory lists several answers, any one of them will do.
pub type Memory =
  | seasons(List<Season>)
  | landmark(occasion: Int, side: Side)
  | person(who: Person, is_there: Bool)
  | places(List<Place>)
  | things(List<Thing>)
  | headcounts(List<Headcount>)
  | setting(Setting)
  | day_parts(List<DayPart>)

Memory is Json

// What a memory is about, without what it says.
pub type Topic =
  | seasons
  | landmark(occasion: Int)
  | person(Person)
  | places
  | things
  | headcounts
  | setting
  | day_parts

pub fn Memory.topic(self) -> Topic {
  match self {
    :seasons(_) => :seasons
    :landmark(occasion, _) => :landmark(occasion)
    :person(who, _) => :person(who)
    :places(_) => :places
    :things(_) => :things
    :headcounts(_) => :headcounts
    :setting(_) => :setting
    :day_parts(_) => :day_parts
  }
}

// Whether it answers a question about the picture: things, how many, or indoors or outdoors.
pub spec fn Memory.is_about_picture(self) -> Bool {
  self is :things(_) | :headcounts(_) | :setting(_)
}

// Whether the memory agrees with what's in the photo, whenever it was taken.
pub fn Memory.suits(self, photo: Photo) -> Bool {
  match self {
    :seasons(_) | :landmark(_, _) | :day_parts(_) => true
    :person(who, is_there) => photo.people.has(who) == is_there
    :places(places) => places.has(photo.place)
    :things(things) => things.has(photo.thing)
    :headcounts(headcounts) => photo.headcount() is some(headcount) and headcounts.has(headcount)
    :setting(setting) => photo.place.setting() == setting
  }
}

// An occasion of prints has no sure date, so a moment is after it if it could be after it.
pub spec fn is_on_side(t: Instant, side: Side, occasion: Occasion) -> Bool {
  margin = days_around * calendar.day
  match side {
    :before => every photo in occasion.photos { t < photo.taken.last }
    :after => every photo in occasion.photos { t > photo.taken.first }
    :around => occasion.span().first - margin <= t <= occasion.span().last + margin
  }
}

// What the memory itself says about the date and the time.
pub spec fn Memory.allows(self, library: Library, t: Instant) -> Bool {
  match self {
    :seasons(seasons) => seasons.has(season_of(t))
    :landmark(id, side) => {
      occasion = library.occasion(id) else return true
      is_on_side(t, side, occasion)
    }
    :day_parts(parts) => parts.has(part_of(t))
    :person(_, _) | :places(_) | :things(_) | :headcounts(_) | :setting(_) => true
  }
}

// A person or a place says something about the date too, since it's only in photos from a certain
// time. That's what makes "with the dog" contradict "before the dog arrived".
pub spec fn Memory.leaves(self, library: Library, t: Instant) -> Bool {
  match self {
    :seasons(_) | :landmark(_, _) | :day_parts(_) => library.span.has(t) and @allows(library, t)
    :person(_, _) | :places(_) => {
      has_begun = any photo in library.photos { @suits(photo) and photo.taken.first <= t }
      goes_on = any photo in library.photos { @suits(photo) and t <= photo.taken.last }
      has_begun and goes_on
    }
    :things(things) => {
      library.span.has(t) and any thing in things {
        thing == :snapshot or could_be_seen(thing, library.photos, t)
      }
    }
    :headcounts(_) | :setting(_) => library.span.has(t)
  }
}

pub fn Memory.leaves_part(self, part: DayPart) -> Bool {
  if self is :day_parts(parts) { parts.has(part) } else { true }
}

// A day is too short to draw, so the hours that a memory rules out aren't cut from its dates.
pub fn Memory.dates(self, library: Library) -> List<Span> {
  claim every t: Instant {
    (covers(result, t) and @leaves_part(part_of(t))) == @leaves(library, t)
  }

  claim if self is :day_parts(_) { result == [library.span] }
  claim is_tidy(result)

  match self {
    :seasons(seasons) => calendar.in_seasons(library.span, seasons)
    :landmark(id, side) => {
      occasion = library.occasion(id) else return [library.span]
      dates_on_side(library.span, side, occasion)
    }
    :person(_, _) | :places(_) => {
      suited = library.photos.filter(photo => @suits(photo))
      if suited.is_empty() { [] } else { [extent(suited)] }
    }
    :things(things) => dates_of_any(things, library)
    :headcounts(_) | :setting(_) | :day_parts(_) => [library.span]
  }
}

fn dates_of_any(things: [Thing], library: Library) -> List<Span> {
  claim every t: Instant {
    covers(result, t)
      == (library.span.has(t) and any thing in things {
        thing == :snapshot or could_be_seen(thing, library.photos, t)
      })
  }

  if things.has(:snapshot) { return [library.span] }
  var pieces = List<Span>()
  for thing in things { pieces.extend(library.dates_of(thing)) }
  spans.unite(library.span, pieces)
}

fn dates_on_side(bounds: Span, side: Side, occasion: Occasion) -> List<Span> {
  claim every t: Instant {
    covers(result, t) == (bounds.has(t) and is_on_side(t, side, occasion))
  }

  margin = days_around * calendar.day
  match side {
    :before => bounds.between(bounds.first, occasion.latest_start() - 1)
    :after => bounds.between(occasion.earliest_end() + 1, bounds.last)
    :around => bounds.between(occasion.span().first - margin, occasion.span().last + margin)
  }
}
