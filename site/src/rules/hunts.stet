// A visitor has no memories of this family, so a hunt lends him some, with a photo to find by them.
import json { Json }
import ./calendar
import ./library { Library }
import ./memories { Memory }
import ./photos { Photo }
import ./search { could_be, is_kept_by }

pub data Hunt { photo: Int, clues: List<Memory>, is_found: Bool = false }
Hunt is Json

// The clues are the season, the nearest landmark on each side and one person. `landmarks` are
// occasions' ids, oldest first.
pub fn Hunt.for_photo(photo: Photo, landmarks: [Int], library: Library) -> Hunt {
  require not photo.is_print()

  claim result.photo == photo.id and not result.is_found and not result.clues.is_empty()

  // A hunt can always be won by searching for all of its clues.
  claim if library.photos.has(photo) { could_be(photo, result.clues, library) }

  var clues: List<Memory> = [:seasons([calendar.season_of(photo.taken.first)])]
  if landmarks.last_where(id => is_kept_by(:landmark(id, :after), photo, library)) is some(id) {
    clues.push(:landmark(id, :after))
  }

  // A landmark of prints could be on both sides of the photo, and is only used for one.
  unused = landmarks.filter(id => not clues.has(:landmark(id, :after)))
  if unused.first_where(id => is_kept_by(:landmark(id, :before), photo, library)) is some(id) {
    clues.push(:landmark(id, :before))
  }

  if photo.people.last() is some(person) { clues.push(:person(person, true)) }
  Hunt { photo: photo.id, clues }
}

pub table Guess | reply: Str {
  right         | "That's the one!"
  same_occasion | "So close. It's another photo from this occasion."
  wrong         | "No, it's from some other occasion."
}

// The frames of a burst are too alike to tell apart, so any of them is right.
pub fn Hunt.judge(self, guess: Photo, library: Library) -> Guess {
  position = library.position_of(@photo) else return :wrong
  stack = library.occasions[position].stacks.first_where(it => it.has(guess)) else return :wrong
  if stack.any(photo => photo.id == @photo) { :right } else { :same_occasion }
}
