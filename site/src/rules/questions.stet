// Choosing what "Jog my memory" asks: what's in the picture, or "before or after this?".
import ./choices { Offer, Question, apart_from, count_with }
import ./library { Library, Occasion }
import ./memories { Memory, Side }
import ./notebook { Notebook }
import ./photos { Photo }
import ./search { could_be }
import ./spans { Instant }

pub data Asked { question: Question, offers: List<Offer> }

// The first question that's still open and could narrow the search, without its empty choices.
pub fn about_picture(library: Library, memories: [Memory], passed: [Question]) -> Asked? {
  claim if result is some(asked) {
    not passed.has(asked.question)
      and asked.offers.size >= 2
      and every memory in memories { memory.topic() != asked.question.topic }
  }

  // No answer leaves the searcher with no photos.
  claim if result is some(asked) {
    every offer in asked.offers {
      offer.count > 0 and offer.count == count_with(offer.choice.alone(), memories, library)
    }
  }

  for question in Question.all {
    is_answered = memories.any(memory => memory.topic() == question.topic)
    if is_answered or passed.has(question) { continue }
    prove apart_from(question.topic, memories) == memories
    offers = question.offers(memories, library).filter(offer => offer.count > 0)
    if offers.size >= 2 { return Asked { question, offers } }
  }

  none
}

// Either answer has to leave some of the likely photos. Of the occasions that split them fairly, a
// named landmark is the easiest to answer about, and then one with a memorable thing.
pub fn next(library: Library, likely: [Photo], notebook: Notebook, skipped: [Int]) -> Occasion? {
  claim if result is some(asked) {
    not skipped.has(asked.id()) and notebook.memory_of(:landmark(asked.id())) is none
  }

  claim if result is some(asked) {
    (any photo in likely { photo.taken.last < asked.span().first })
      and (any photo in likely { photo.taken.first > asked.span().last })
  }

  times = likely.filter(photo => not photo.is_print()).map(photo => photo.taken.first).sorted()
  candidates = library.occasions.filter(occasion => {
    is_asked =
      skipped.has(occasion.id()) or notebook.memory_of(:landmark(occasion.id())) is not none
    not is_asked and not occasion.is_prints() and smaller_side(times, occasion) > 0
  })

  candidates.max_by(occasion => {
    side = smaller_side(times, occasion)
    fairness = min(side, times.size / 3)
    (fairness, notebook.landmarks.has(occasion.id()), Int(occasion.cover().thing), side)
  })
}

// `next` has a likely photo on each side of its occasion, and the answer for that side keeps it.
pub proof fn before_or_after_leaves_a_photo(
  library: Library,
  photo: Photo,
  asked: Occasion,
  side: Side,
  before: [Memory],
  after: [Memory],
) {
  require library.photos.has(photo) and could_be(photo, before, library)
  require library.occasion(asked.id()) == asked
  require (side == :before and photo.taken.last < asked.span().first)
    or (side == :after and photo.taken.first > asked.span().last)
  require every memory in after { memory == :landmark(asked.id(), side) or before.has(memory) }
  claim could_be(photo, after, library)
}

fn smaller_side(times: [Instant], occasion: Occasion) -> Int {
  claim if result > 0 {
    any time in times { time < occasion.span().first }
  }

  claim if result > 0 {
    any time in times { time > occasion.span().last }
  }

  span = occasion.span()
  earlier = times.partition_point(time => time < span.first)
  later = times.size - times.partition_point(time => time <= span.last)
  min(earlier, later)
}
