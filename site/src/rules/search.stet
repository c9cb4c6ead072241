// Narrowing the library by several memories at once. meanings.stet proves what each one keeps.
import ./day_parts { DayPart, part_of, touches_day_parts }
import ./library { Library, Occasion }
import ./memories { Memory }
import ./photos { Photo }
import ./spans { Instant, Span, covers, intersect, is_tidy }

// A photo could be the one if some moment in its range fits all of the memories together.
pub spec fn could_be(photo: Photo, memories: [Memory], library: Library) -> Bool {
  is_suited = every memory in memories { memory.suits(photo) }
  is_suited and any t: Instant {
    photo.taken.has(t) and every memory in memories { memory.allows(library, t) }
  }
}

pub spec fn is_possible(t: Instant, memories: [Memory], library: Library) -> Bool {
  library.span.has(t) and every memory in memories { memory.leaves(library, t) }
}

// A person, a place or a thing leaves the whole range of any photo that it suits.
pub proof fn suited_photo_is_left_whole(library: Library, photo: Photo, memories: [Memory]) {
  require library.photos.has(photo) and every memory in memories { memory.suits(photo) }
  claim every t: Instant {
    if photo.taken.has(t) {
      is_possible(t, memories, library) == (every memory in memories { memory.allows(library, t) })
    }
  }
}

pub fn possible_parts(memories: [Memory]) -> List<DayPart> {
  claim every part: DayPart {
    result.has(part) == (every memory in memories { memory.leaves_part(part) })
  }

  DayPart.all.filter(part => memories.all(memory => memory.leaves_part(part)))
}

// Each span starts and ends at a possible moment. In between, only the possible parts of a day are.
pub fn possible_dates(library: Library, memories: [Memory]) -> List<Span> {
  claim every t: Instant {
    (covers(result, t) and possible_parts(memories).has(part_of(t)))
      == is_possible(t, memories, library)
  }

  claim every span in result {
    is_possible(span.first, memories, library) and is_possible(span.last, memories, library)
  }

  claim is_tidy(result)

  var dates: List<Span> = [library.span]
  for memory in memories {
    // Naming contradictions tries many sets of memories, most of which soon run out of dates.
    if dates.is_empty() { break }
    dates = intersect(dates, memory.dates(library))
  }

  day_parts.trim(dates, possible_parts(memories))
}

pub type Search {
  memories: List<Memory>,
  pub readonly dates: List<Span>,
  pub readonly day_parts: List<DayPart>,
}

pub fn Search.new(library: Library, memories: [Memory]) -> Search {
  claim every photo in library.photos { result.keeps(photo) == could_be(photo, memories, library) }

  search = Search {
    memories,
    dates: possible_dates(library, memories),
    day_parts: possible_parts(memories),
  }

  prove every photo in library.photos {
    search.keeps(photo) == could_be(photo, memories, library)
  } by {
    if memories.all(memory => memory.suits(photo)) {
      suited_photo_is_left_whole(library, photo, memories)
    }
  }

  search
}

pub fn Search.keeps(self, photo: Photo) -> Bool {
  claim result
    == ((every memory in @memories { memory.suits(photo) }) and any t: Instant {
      photo.taken.has(t) and covers(@dates, t) and @day_parts.has(part_of(t))
    })

  photo.taken.touches(@dates)
    and @memories.all(memory => memory.suits(photo))
    and @fits_time_of_day(photo)
}

// A print could be from any hour of the dates that the other memories leave it.
fn Search.fits_time_of_day(self, photo: Photo) -> Bool {
  if not photo.is_print() { return @day_parts.has(part_of(photo.taken.first)) }
  intersect([photo.taken], @dates).any(span => touches_day_parts(span, @day_parts))
}

pub fn is_kept_by(memory: Memory, photo: Photo, library: Library) -> Bool {
  claim if library.photos.has(photo) {
    result
      == (memory.suits(photo)
        and any t: Instant { photo.taken.has(t) and memory.allows(library, t) })
  }

  Search(library, [memory]).keeps(photo)
}

pub fn Search.photos_in(self, library: Library) -> List<Photo> {
  claim every photo: Photo {
    result.count_of(photo) == if @keeps(photo) { library.photos.count_of(photo) } else { 0 }
  }

  library.photos.filter(photo => @keeps(photo))
}

// The library's own occasions, whole and in its order, but only those that have something to show.
pub fn Search.occasions_in(self, library: Library) -> List<Occasion> {
  claim every occasion in result {
    library.occasions.has(occasion) and any photo in occasion.photos { @keeps(photo) }
  }

  // No photo that fits is lost, or listed twice.
  claim every photo: Photo {
    if @keeps(photo) {
      result.sum(occasion => occasion.photos.count_of(photo)) == library.photos.count_of(photo)
    }
  }

  library.occasions.filter(occasion => occasion.photos.any(photo => @keeps(photo)))
}

// One of an occasion's stacks, and what's left of it.
pub data Stack { frames: List<Photo>, kept: List<Photo> }

pub fn Search.sift(self, occasion: Occasion) -> List<Stack> {
  // A search only hides photos. It never joins two stacks, splits one or moves a photo.
  claim result.size == occasion.stacks.size
  claim every i in 0..result.size { result[i].frames == occasion.stacks[i] }
  claim every i in 0..result.size {
    result[i].kept == occasion.stacks[i].filter(photo => @keeps(photo))
  }

  claim result.flat_map(stack => stack.kept) == occasion.photos.filter(photo => @keeps(photo))

  stacks = occasion.stacks.map(stack => Stack {
    frames: stack,
    kept: stack.filter(photo => @keeps(photo)),
  })

  prove every n in 0..=stacks.size {
    stacks[..n].flat_map(stack => stack.kept)
      == occasion.stacks[..n].flat_map(stack => stack).filter(photo => @keeps(photo))
  }

  stacks
}
