// Cutting a roll of photos into occasions, and an occasion into stacks.
import ./calendar { hour }
import ./photos { Photo }

const longest_pause_at_home = 4 * hour
const longest_pause_away = 30 * hour
const longest_pause_in_burst = 3

pub type Group = occasion | stack

// Whether a photo belongs in the same group as the one before it.
pub fn continues(group: Group, earlier: Photo, later: Photo) -> Bool {
  // A vague date must never pull a print into an occasion that it may not be from.
  claim if result { earlier.is_print() == later.is_print() }
  claim if earlier.is_print() {
    result == (group == :occasion and earlier.taken == later.taken and earlier.place == later.place)
  }

  // README.md's limits are written out here, so that a slip in a constant breaks the proof.
  spec seconds = later.taken.first - earlier.taken.last
  spec are_dated = not earlier.is_print() and not later.is_print()
  spec hours_allowed = if earlier.place.is_away and later.place.is_away { 30 } else { 4 }
  claim if are_dated and group == :occasion {
    result == (earlier.place.is_near(later.place) and seconds <= hours_allowed * 3600)
  }

  claim if are_dated and group == :stack {
    result == (earlier.place == later.place and seconds <= 3)
  }

  if earlier.is_print() or later.is_print() {
    return group == :occasion and earlier.taken == later.taken and earlier.place == later.place
  }

  pause = later.taken.first - earlier.taken.first
  match group {
    :stack => earlier.place == later.place and pause <= longest_pause_in_burst
    :occasion => {
      longest_pause = if later.place.is_away { longest_pause_away } else { longest_pause_at_home }
      earlier.place.is_near(later.place) and pause <= longest_pause
    }
  }
}

// Prints go after all the dated photos, so that one can't fall inside an occasion and cut it in
// two. Those of one range go by place, so that an envelope's prints are side by side.
spec fn comes_before(this: Photo, that: Photo) -> Bool {
  if this.is_print() != that.is_print() { return that.is_print() }
  if this.taken.first != that.taken.first { return this.taken.first < that.taken.first }
  if this.taken.last != that.taken.last { return this.taken.last < that.taken.last }
  if this.place != that.place { return Int(this.place) < Int(that.place) }
  this.id < that.id
}

pub spec fn is_in_roll_order(roll: [Photo]) -> Bool {
  every i in 1..roll.size { not comes_before(roll[i], roll[i - 1]) }
}

pub fn in_roll_order(photos: [Photo]) -> List<Photo> {
  claim is_permutation(result, photos)
  claim is_in_roll_order(result)

  photos.sorted_by(it => (it.is_print(), it.taken.first, it.taken.last, Int(it.place), it.id))
}

pub spec fn has_no_gap(group: Group, run: [Photo]) -> Bool {
  every i in 1..run.size { continues(group, run[i - 1], run[i]) }
}

pub spec fn are_parted_by_gaps(group: Group, runs: [List<Photo>]) -> Bool {
  every i in 1..runs.size {
    runs[i - 1].last() is some(end)
      and runs[i].first() is some(start)
      and not continues(group, end, start)
  }
}

// Cuts the roll at every gap, and nowhere else.
pub fn cut(roll: [Photo], group: Group) -> List<List<Photo>> {
  claim result.flat_map(run => run) == roll
  claim every run in result { not run.is_empty() and has_no_gap(group, run) }
  claim are_parted_by_gaps(group, result)
  claim if is_in_roll_order(roll) {
    every run in result { is_in_roll_order(run) }
  }

  var runs = List<List<Photo>>(), start = 0
  for i, photo in roll {
    invariant runs.flat_map(run => run) == roll[..start]
    invariant start <= i and (i < roll.size or start == i) and has_no_gap(group, roll[start..i])
    invariant if runs.last() is some(run) and start < roll.size {
      not continues(group, run[run.size - 1], roll[start])
    }

    if i + 1 < roll.size and continues(group, photo, roll[i + 1]) { continue }
    runs.push(roll[start..i + 1])
    start = i + 1
  }

  runs
}

pub proof fn stack_is_in_time_order(stack: [Photo]) {
  require is_in_roll_order(stack) and has_no_gap(:stack, stack)
  claim every later in 0..stack.size {
    every earlier in 0..later { stack[earlier].taken.first <= stack[later].taken.first }
  }

  if stack.size > 1 { stack_is_in_time_order(stack[..stack.size - 1]) }
}
