// Choosing the occasion about which "Jog my memory" asks "before or after this?".
import ./library { Library, Occasion }
import ./memories { Memory, Side }
import ./notebook { Notebook }
import ./photos { Photo }
import ./search { could_be }
import ./spans { Instant }

// Either answer has to leave some of the likely photos. Of the occasions that split them fairly, a
// named landmark is the easiest to answer about, and then one with a memorable thing.
pub fn next_occasion(
  library: Library,
  likely: [Photo],
  notebook: Notebook,
  passed: [Int],
) -> Occasion? {
  claim if result is some(occasion) {
    not passed.has(occasion.id()) and notebook.memory_of(:landmark(occasion.id())) is none
  }

  claim if result is some(occasion) {
    (any photo in likely { photo.taken.last < occasion.span().first })
      and (any photo in likely { photo.taken.first > occasion.span().last })
  }

  times = likely.filter(photo => not photo.is_print()).map(photo => photo.taken.first).sorted()
  candidates = library.occasions.filter(occasion => {
    is_settled =
      passed.has(occasion.id()) or notebook.memory_of(:landmark(occasion.id())) is not none
    not is_settled and not occasion.is_prints() and smaller_side(times, occasion) > 0
  })

  candidates.max_by(occasion => {
    side = smaller_side(times, occasion)
    fairness = min(side, times.size / 3)
    (fairness, notebook.landmarks.has(occasion.id()), Int(occasion.cover().thing), side)
  })
}

// There's a likely photo on each side of `next_occasion`, and the answer for that side keeps it.
pub proof fn before_or_after_leaves_a_photo(
  library: Library,
  photo: Photo,
  occasion: Occasion,
  side: Side,
  before: [Memory],
  after: [Memory],
) {
  require library.photos.has(photo) and could_be(photo, before, library)
  require library.occasion(occasion.id()) == occasion
  require (side == :before and photo.taken.last < occasion.span().first)
    or (side == :after and photo.taken.first > occasion.span().last)
  require every memory in after {
    memory == :landmark(occasion.id(), side) or before.has(memory)
  }

  claim could_be(photo, after, library)
}

fn smaller_side(times: [Instant], occasion: Occasion) -> Int {
  claim if result > 0 {
    any time in times { time < occasion.span().first }
  }

  claim if result > 0 {
    any time in times { time > occasion.span().last }
  }

  span = occasion.span()
  earlier = times.partition_point(time => time < span.first)
  later = times.size - times.partition_point(time => time <= span.last)
  min(earlier, later)
}
