import ../rules/library { Library }

test "the library is the one that people's saved ids refer to" {
  library = Library(all_photos())
  expect library.photos.size == 5763 and library.occasions.size == 726
  expect library.photos.count(photo => photo.is_print()) == 65
  expect library.photos.sum(photo => Int(photo.seed) % 1000 * photo.id) == 8_227_046_518
  expect library.photos.sum(it => (it.taken.first + it.taken.last + Int(it.place)) * it.id)
    == 53_056_070_688_896_926

  // Landmarks and memories are saved by their occasions' ids.
  expect library.occasions.sum(occasion => occasion.id() * occasion.photos.size) == 16_567_032
}

test "each photo has its own id, and is in just one stack of one occasion" {
  library = Library(all_photos())
  stacks = library.occasions.flat_map(occasion => occasion.stacks)
  ids = stacks.flat_map(stack => stack.map(photo => photo.id))
  expect ids.sorted() == List.filled_by(library.photos.size, i => i + 1)
}

test "the photos agree with the story" {
  for photo in all_photos() {
    (first, last) = (calendar.date_of(photo.taken.first), calendar.date_of(photo.taken.last))
    expect photo.people.all(person => story.is_in_family(person, first))
    if photo.place == :flat { expect last < story.moving_day }
    if photo.place is :house | :garden { expect first >= story.moving_day }
  }
}

test "the stacks are the camera's bursts, whose frames share a scene" {
  stacks = Library(all_photos()).occasions.flat_map(occasion => occasion.stacks)
  expect stacks.all(stack => stack.all(photo => photo.seed == stack[0].seed))
  expect stacks.size == Set.of(all_photos().map(photo => photo.seed)).size
}

test "somebody is in every photo, so each counts under one of 1 to 5+" {
  expect all_photos().all(photo => not photo.people.is_empty())
}
