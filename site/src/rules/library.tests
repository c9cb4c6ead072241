import random
import ./samples { Steps, ids, roll_of, scan, shot }

fn grouped(photos: [Photo]) -> List<List<Int>> {
  Library(photos).occasions.map(it => ids(it.photos))
}

test "at home, a pause of over four hours starts an occasion, and midnight doesn't" {
  expect grouped([
    shot(3, "2015-01-01 06:00:01"),
    shot(1, "2014-12-31 22:00:00"),
    shot(2, "2015-01-01 02:00:00"),
  ]) == [[1, 2], [3]]
}

test "a stay away lasts through pauses of up to thirty hours" {
  expect grouped([
    shot(1, "2015-07-01 10:00:00", :beach),
    shot(2, "2015-07-02 16:00:00", :harbor),
    shot(3, "2015-07-03 22:00:01", :beach),
  ]) == [[1, 2], [3]]
}

test "a journey starts an occasion, and a stroll doesn't" {
  expect grouped([
    shot(1, "2015-07-01 10:00:00", :flat),
    shot(2, "2015-07-01 10:20:00", :canal),
    shot(3, "2015-07-01 10:40:00", :town),
  ]) == [[1, 2], [3]]
}

test "prints go together when they share a range and a place, and never split dated photos" {
  expect grouped([
    shot(1, "2014-12-31 23:00:00"),
    scan(2, "2015-01-01", "2015-12-31"),
    scan(3, "2015-01-01", "2015-12-31", :canal),
    scan(4, "2015-01-01", "2015-12-31"),
    scan(5, "2015-01-01", "2015-01-31"),
    shot(6, "2015-01-01 00:30:00"),
    shot(7, "2015-10-01 12:00:00"),
  ]) == [[1, 6], [5], [2, 4], [3], [7]]
}

test "photos up to three seconds apart fold into a stack" {
  library = Library([
    shot(1, "2015-07-01 10:00:00"),
    shot(2, "2015-07-01 10:00:00"),
    shot(3, "2015-07-01 10:00:03"),
    shot(4, "2015-07-01 10:00:07"),
    shot(5, "2015-07-01 10:00:08", :canal),
  ])

  expect library.occasions[0].stacks.map(it => ids(it)) == [[1, 2, 3], [4], [5]]
}

test "prints are never taken for a burst" {
  library = Library([scan(1, "2015-01-01", "2015-01-01"), scan(2, "2015-01-01", "2015-01-01")])
  expect library.occasions[0].stacks.map(it => ids(it)) == [[1], [2]]
}

test "the order in which photos are handed in makes no difference" (steps: Steps, seed: u32) {
  var shuffled = roll_of(steps), rng = random.new(seed)
  rng.shuffle(edit shuffled)
  expect Library(shuffled).occasions == Library(roll_of(steps)).occasions
}

test "dated occasions never overlap, and an envelope of prints is never split" (steps: Steps) {
  occasions = Library(roll_of(steps)).occasions
  dated = occasions.filter(it => not it.is_prints()).flat_map(it => it.photos)
  times = dated.map(photo => photo.taken.first)
  expect times == times.sorted()

  envelopes = roll_of(steps).filter(it => it.is_print()).map(it => (it.taken, it.place))
  expect occasions.count(it => it.is_prints()) == Set.of(envelopes).size
}
