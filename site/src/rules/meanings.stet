// Proofs of what memories mean: which photos each kind keeps, and what can never lose a photo.
import ./calendar { Season, season_of }
import ./day_parts { DayPart, part_of, touches_day_parts }
import ./library { Library, Occasion }
import ./memories { Memory, is_on_side }
import ./photos { Headcount, Person, Photo, Thing }
import ./places { Place }
import ./search { Search, could_be, is_kept_by }
import ./spans { Instant, Span }

// The next four cover every kind of memory between them. They say what one keeps without using
// `suits` or `allows`, which `could_be` relies on, so that a slip in those breaks a proof.
pub proof fn people_places_and_seasons_mean_what_they_say(library: Library, photo: Photo) {
  require library.photos.has(photo)
  claim every who: Person {
    is_kept_by(:person(who, true), photo, library) == photo.people.has(who)
  }

  claim every who: Person {
    is_kept_by(:person(who, false), photo, library) != photo.people.has(who)
  }

  claim every places: List<Place> {
    is_kept_by(:places(places), photo, library) == places.has(photo.place)
  }

  claim every seasons: List<Season> {
    is_kept_by(:seasons(seasons), photo, library)
      == (any t: Instant { photo.taken.has(t) and seasons.has(season_of(t)) })
  }
}

pub proof fn answers_about_the_picture_mean_what_they_say(library: Library, photo: Photo) {
  require library.photos.has(photo)
  claim every things: List<Thing> {
    is_kept_by(:things(things), photo, library) == things.has(photo.thing)
  }

  claim every headcounts: List<Headcount> {
    is_kept_by(:headcounts(headcounts), photo, library)
      == (any headcount in headcounts { Int(headcount) + 1 == min(photo.people.size, 5) })
  }

  claim is_kept_by(:setting(:indoors), photo, library) == (photo.place is :flat | :house)
  claim is_kept_by(:setting(:outdoors), photo, library) != (photo.place is :flat | :house)
}

pub proof fn times_of_day_mean_what_they_say(library: Library, photo: Photo, parts: List<DayPart>) {
  require library.photos.has(photo)
  claim is_kept_by(:day_parts(parts), photo, library)
    == (any t: Instant { photo.taken.has(t) and parts.has(part_of(t)) })

  // No dated photo falls between two times of day, or is under both.
  claim if not photo.is_print() {
    every part: DayPart {
      is_kept_by(:day_parts([part]), photo, library) == (part == part_of(photo.taken.first))
    }
  }

  // No print is lost for want of a time.
  claim if photo.taken.last - photo.taken.first >= 86_399 and not parts.is_empty() {
    is_kept_by(:day_parts(parts), photo, library)
  }

  prove if photo.taken.last - photo.taken.first >= 86_399 and not parts.is_empty() {
    touches_day_parts(photo.taken, parts)
  }
}

pub proof fn landmarks_mean_what_they_say(
  library: Library,
  photo: Photo,
  id: Int,
  landmark: Occasion,
) {
  require library.photos.has(photo) and library.occasion(id) == landmark
  claim is_kept_by(:landmark(id, :before), photo, library)
    == (every own in landmark.photos { photo.taken.first < own.taken.last })
  claim is_kept_by(:landmark(id, :after), photo, library)
    == (every own in landmark.photos { photo.taken.last > own.taken.first })

  spec sixty_days = 60 * 24 * 3600
  spec is_too_early = every own in landmark.photos {
    photo.taken.last < own.taken.first - sixty_days
  }

  spec is_too_late = every own in landmark.photos {
    photo.taken.first > own.taken.last + sixty_days
  }

  claim is_kept_by(:landmark(id, :around), photo, library) == not (is_too_early or is_too_late)

  // The moment that's likeliest to fit "before" is the photo's first.
  prove is_kept_by(:landmark(id, :before), photo, library)
    == is_on_side(photo.taken.first, :before, landmark)

  // For "after", it's the last.
  prove is_kept_by(:landmark(id, :after), photo, library)
    == is_on_side(photo.taken.last, :after, landmark)
}

// Whoever forgets a memory that he isn't sure of never loses a photo by it.
pub proof fn forgetting_loses_nothing(library: Library, all: [Memory], fewer: [Memory]) {
  require every memory in fewer { all.has(memory) }
  claim every photo in library.photos {
    if Search(library, all).keeps(photo) { Search(library, fewer).keeps(photo) }
  }
}

// A photo that would be found if its date were known is still found when its date is vague.
pub proof fn vagueness_loses_nothing(search: Search, photo: Photo, range: Span) {
  require range.has(photo.taken.first) and range.has(photo.taken.last)
  claim if search.keeps(photo) { search.keeps(Photo { ..photo, taken: range }) }
}

// Saying what's really in a photo never loses it, even if it's a print.
pub proof fn true_answer_loses_nothing(
  library: Library,
  photo: Photo,
  before: [Memory],
  answer: Memory,
  after: [Memory],
) {
  require library.photos.has(photo) and Search(library, before).keeps(photo)
  require answer.is_about_picture() and answer.suits(photo)
  require every memory in after { memory == answer or before.has(memory) }
  claim Search(library, after).keeps(photo)

  // The answer allows every moment, so the one that fitted before still does.
  prove could_be(photo, before, library)
  prove could_be(photo, after, library)
}
