// The record that the library keeps for each picture.
import json { Json }
import ./calendar
import ./places { Place }
import ./spans { Span }

pub table Person | label: Str {
  dad            | "Dad"
  ana            | "Ana"
  maya           | "Maya"
  theo           | "Theo"
  rose           | "Rose"
  joe            | "Joe"
  priya          | "Priya"
  biscuit        | "Biscuit"
}

// What's in a picture besides its people. The later a row comes, the more it says about the day.
// An occasion goes by the title, and a choice or a memory by the label.
pub table Thing | title: Str        | label: Str {
  snapshot      | "Snapshot"        | "nothing special"
  ball          | "Kickabout"       | "a ball"
  picnic        | "Picnic"          | "a picnic"
  kite          | "Kite flying"     | "a kite"
  sandcastle    | "Sandcastles"     | "a sandcastle"
  sled          | "Sledding"        | "a sled"
  snowman       | "Snowman"         | "a snowman"
  tent          | "Camping"         | "a tent"
  pumpkins      | "Pumpkins"        | "pumpkins"
  fireworks     | "Fireworks"       | "fireworks"
  cake          | "Birthday cake"   | "a birthday cake"
  christmas     | "Christmas tree"  | "a Christmas tree"
  basket        | "Dog basket"      | "a dog basket"
  balloons      | "New baby"        | "new-baby balloons"
  boxes         | "Cardboard boxes" | "cardboard boxes"
  wedding       | "Wedding flowers" | "wedding flowers"
}

// Saved notebooks hold the rows' names, so a row that's renamed has to keep its old word here. The
// balloons were once a cradle.
Thing is Json { balloons as "cradle" }

pub table Headcount | label: Str {
  one               | "1"
  two               | "2"
  three             | "3"
  four              | "4"
  five_or_more      | "5+"
}

// A camera knows the second when a photo was taken. A scanned print has only a range.
pub data Photo {
  key id: Int,
  taken: Span,
  place: Place,
  people: List<Person>,
  thing: Thing = :snapshot,
  // The scene is drawn from this. The frames of a burst share one.
  seed: u32 = 0,
}

pub fn Photo.is_print(self) -> Bool { @taken.first < @taken.last }

// A print counts only for the year at the middle of its range.
pub fn Photo.year(self) -> Int {
  claim if not @is_print() { result == calendar.date_of(@taken.first).year }

  calendar.date_of(@taken.middle()).year
}

// Biscuit counts. The family took no photo with nobody in it, so there's no headcount for one.
pub fn Photo.headcount(self) -> Headcount? {
  match @people.size {
    0 => none
    1 => :one
    2 => :two
    3 => :three
    4 => :four
    else => :five_or_more
  }
}

// From the earliest that any of these could have been taken to the latest.
pub fn extent(photos: [Photo]) -> Span {
  require not photos.is_empty()
  claim every photo in photos {
    result.has(photo.taken.first) and result.has(photo.taken.last)
  }

  claim any photo in photos { photo.taken.first == result.first }
  claim any photo in photos { photo.taken.last == result.last }

  var span = photos[0].taken
  for photo in photos {
    span = Span {
      first: min(span.first, photo.taken.first),
      last: max(span.last, photo.taken.last),
    }
  }

  span
}
