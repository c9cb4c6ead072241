// Finding the memories that contradict each other.
import ./library { Library }
import ./memories { Memory }
import ./search { Search, is_possible, possible_dates }
import ./spans { Instant }
import ./photos { Photo }

spec fn can_all_be_right(memories: [Memory], library: Library) -> Bool {
  any t: Instant { is_possible(t, memories, library) }
}

proof fn fewer_can_be_right(library: Library, all: [Memory], fewer: [Memory]) {
  require can_all_be_right(all, library) and every memory in fewer { all.has(memory) }
  claim can_all_be_right(fewer, library)
}

pub fn leave_a_date(library: Library, memories: [Memory]) -> Bool {
  claim result == can_all_be_right(memories, library)

  dates = possible_dates(library, memories)
  prove if dates.first() is some(span) { is_possible(span.first, memories, library) }
  not dates.is_empty()
}

pub fn without(memories: [Memory], dropped: Memory) -> List<Memory> {
  claim every memory: Memory {
    result.has(memory) == (memories.has(memory) and memory != dropped)
  }

  memories.filter(memory => memory != dropped)
}

// Returns memories that can't all be right, or none if some date fits them all.
fn find(library: Library, memories: [Memory]) -> List<Memory>? {
  claim (result is none) == can_all_be_right(memories, library)
  claim if result is some(named) {
    not can_all_be_right(named, library) and every memory in named { memories.has(memory) }
  }

  claim if result is some(named) { not named.is_empty() }

  // No innocent memory is blamed: without any one of those named, the others leave a date.
  claim if result is some(named) {
    every memory in named { can_all_be_right(without(named, memory), library) }
  }

  if leave_a_date(library, memories) { return none }

  var named: List<Memory> = memories
  for i, suspect in memories {
    // A suspect is only let go if the others still clash without it.
    invariant not can_all_be_right(named, library)
    invariant every memory in memories[..i] {
      if named.has(memory) { can_all_be_right(without(named, memory), library) }
    }

    others = without(named, suspect)
    prove every memory in memories[..i] {
      if others.has(memory) { can_all_be_right(without(others, memory), library) }
    } by {
      fewer_can_be_right(library, without(named, memory), without(others, memory))
    }

    if not leave_a_date(library, others) { named = others }
  }

  named
}

// Names one contradiction after another, each from the memories that haven't been named yet.
pub fn find_all(library: Library, memories: [Memory]) -> List<List<Memory>> {
  claim result.is_empty() == can_all_be_right(memories, library)
  claim result.first() == find(library, memories)

  // The memories that are left unnamed could all be right.
  claim can_all_be_right(
    memories.filter(memory => every clash in result { not clash.has(memory) }),
    library,
  )

  // Each is a contradiction among the searcher's own memories, and needs every one that it names.
  claim every clash in result {
    not clash.is_empty() and not can_all_be_right(clash, library)
  }

  claim every clash in result {
    every memory in clash {
      memories.has(memory) and can_all_be_right(without(clash, memory), library)
    }
  }

  // No memory is in two of them.
  claim every later in 0..result.size {
    every earlier in 0..later {
      every memory in result[later] { not result[earlier].has(memory) }
    }
  }

  var clashes = List<List<Memory>>()
  var unnamed: List<Memory> = memories
  while find(library, unnamed) is some(clash) {
    invariant every memory: Memory {
      unnamed.has(memory)
        == (memories.has(memory) and every named in clashes { not named.has(memory) })
    }

    unnamed.retain(memory => not clash.has(memory))
    clashes.push(clash)
  }

  clashes
}

// Nobody is told that he has misremembered while there's a photo that fits all that he said.
pub proof fn no_false_alarm(library: Library, memories: [Memory], photo: Photo) {
  require library.photos.has(photo) and Search(library, memories).keeps(photo)
  claim find_all(library, memories).is_empty()
}

pub proof fn dateless_answer_is_never_named(library: Library, memories: [Memory], answer: Memory) {
  require (answer is :headcounts(_) | :setting(_))
    or (answer is :things(things) and things.has(:snapshot))
  claim every clash in find_all(library, memories) { not clash.has(answer) }

  // The answer leaves every date, so it can't be what makes the others wrong.
  prove every named: List<Memory> {
    every t: Instant {
      if is_possible(t, without(named, answer), library) { is_possible(t, named, library) }
    }
  }
}
