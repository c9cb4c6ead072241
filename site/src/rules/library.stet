// The photos, grouped. Other files can only read a Library, so nothing can regroup one.
import ./grouping { are_parted_by_gaps, has_no_gap, is_in_roll_order }
import ./photos { Photo, Thing, extent }
import ./spans { Instant, Span, covers }
import ./things { could_be_seen }

pub type Occasion { pub readonly photos: List<Photo>, pub readonly stacks: List<List<Photo>> }
  claim not @photos.is_empty() and has_no_gap(:occasion, @photos)
  claim every stack in @stacks { not stack.is_empty() and has_no_gap(:stack, stack) }
  claim every stack in @stacks { is_in_roll_order(stack) }
  // Folding bursts into stacks neither loses a photo nor repeats one.
  claim @stacks.flat_map(stack => stack) == @photos
  // No burst is split between two stacks.
  claim are_parted_by_gaps(:stack, @stacks)

fn Occasion.new(photos: [Photo]) -> Occasion {
  proved require not photos.is_empty() and has_no_gap(:occasion, photos)
  proved require is_in_roll_order(photos)

  Occasion { photos, stacks: grouping.cut(photos, :stack) }
}

// An occasion goes by the id of its first photo.
pub fn Occasion.id(self) -> Int { @photos[0].id }

pub fn Occasion.span(self) -> Span { extent(@photos) }

// By this time the occasion had surely begun, even if its dates are vague.
pub fn Occasion.latest_start(self) -> Instant {
  @photos.map(photo => photo.taken.last).min() else panic("an occasion has photos")
}

// Until this time the occasion was surely not over.
pub fn Occasion.earliest_end(self) -> Instant {
  @photos.map(photo => photo.taken.first).max() else panic("an occasion has photos")
}

// The first photo of the thing that says the most about the day.
pub fn Occasion.cover(self) -> read Photo {
  @photos.min_by(photo => -Int(photo.thing)) else panic("an occasion has photos")
}

pub fn Occasion.is_prints(self) -> Bool { @photos[0].is_print() }

pub type Library {
  pub readonly photos: List<Photo>,
  pub readonly occasions: List<Occasion>,
  pub readonly span: Span,
  // One press makes many searches, so each thing's dates are worked out just once.
  thing_dates: List<List<Span>>,
}
  // Every photo belongs to exactly one occasion: together they hold it as often as the library
  // does.
  claim every photo: Photo {
    @occasions.sum(occasion => occasion.photos.count_of(photo)) == @photos.count_of(photo)
  }
  claim every photo in @photos { @span.has(photo.taken.first) and @span.has(photo.taken.last) }
  claim any photo in @photos { photo.taken.first == @span.first }
  claim any photo in @photos { photo.taken.last == @span.last }
  // The roll is cut nowhere but at a gap: the occasions can be laid end to end so that the photos
  // are in order, with a gap at every join.
  claim any runs: List<List<Photo>> {
    is_permutation(@occasions.map(occasion => occasion.photos), runs)
      and is_in_roll_order(runs.flat_map(run => run))
      and are_parted_by_gaps(:occasion, runs)
  }
  // They're listed oldest first, with prints at the middle of their range.
  claim every i in 1..@occasions.size {
    @occasions[i - 1].span().middle() <= @occasions[i].span().middle()
  }
  claim @thing_dates == Thing.all.map(thing => things.dates_of(thing, @photos))

pub fn Library.new(photos: [Photo]) -> Library {
  require not photos.is_empty()
  claim result.photos == photos

  runs = grouping.cut(grouping.in_roll_order(photos), :occasion)
  var occasions = List<Occasion>()
  for i, run in runs {
    invariant occasions.map(occasion => occasion.photos) == runs[..i]
    invariant every photo: Photo {
      occasions.sum(it => it.photos.count_of(photo)) == runs[..i].flat_map(it => it).count_of(photo)
    }

    occasions.push(Occasion(run))
  }

  occasions.sort_by(occasion => occasion.span().middle())
  prove is_permutation(occasions.map(occasion => occasion.photos), runs)
  thing_dates = Thing.all.map(thing => things.dates_of(thing, photos))
  Library { photos, occasions, span: extent(photos), thing_dates }
}

pub fn Library.dates_of(self, thing: Thing) -> [Span] {
  claim every t: Instant { covers(result, t) == could_be_seen(thing, @photos, t) }

  @thing_dates[Int(thing)]
}

pub fn Library.occasion(self, id: Int) -> read Occasion? {
  claim (result is none) == (every occasion in @occasions { occasion.photos[0].id != id })
  claim if result is some(found) { @occasions.has(found) and found.photos[0].id == id }

  @occasions.first_where(occasion => occasion.id() == id)
}

pub fn Library.photo(self, id: Int) -> read Photo? {
  claim (result is none) == (every photo in @photos { photo.id != id })
  claim if result is some(found) { @photos.has(found) and found.id == id }

  @photos.first_where(photo => photo.id == id)
}

// The photos that have these ids, oldest first, with prints at the middle of their range.
pub fn Library.in_date_order(self, ids: Set<Int>) -> List<Photo> {
  claim every photo: Photo {
    result.count_of(photo) == if ids.has(photo.id) { @photos.count_of(photo) } else { 0 }
  }

  claim every i in 1..result.size { result[i - 1].taken.middle() <= result[i].taken.middle() }

  @photos.filter(photo => ids.has(photo.id)).sorted_by(photo => photo.taken.middle())
}

// The position of the occasion that a photo belongs to.
pub fn Library.position_of(self, photo_id: Int) -> Size? {
  claim every photo in @photos { photo.id != photo_id or result is not none }
  claim if result is some(position) {
    position < @occasions.size and any photo in @occasions[position].photos { photo.id == photo_id }
  }

  @occasions.find_where(occasion => occasion.photos.any(photo => photo.id == photo_id))
}

pub fn Library.are_in_one_stack(self, this: Photo, that: Photo) -> Bool {
  position = @position_of(this.id) else return false
  @occasions[position].stacks.any(stack => stack.has(this) and stack.has(that))
}
