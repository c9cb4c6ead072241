import ./photos { Person }
import ./samples { ids, range, scan, shot, small_library, the_dog, the_move }

fn found(memories: [Memory]) -> List<Int> {
  library = small_library()
  search = Search(library, memories)
  ids(library.photos.filter(photo => search.keeps(photo)))
}

expect found([]).size == 12

test "one day of a print's range is enough, but that day has to fit every memory" {
  // Print 10 has winter days and days after the move, but none that's both.
  memories: List<Memory> = [
    :seasons([:winter]),
    :landmark(the_move, :after),
    :landmark(the_dog, :before),
  ]
  expect found(memories) == [5, 11, 12]
  expect possible_dates(small_library(), memories) == [
    range("2016-12-01", "2017-02-28"),
    range("2017-12-01", "2018-02-28"),
    range("2018-12-01", "2019-02-28"),
  ]
}

test "before and after leave out the occasion itself, but not the rest of its day" {
  expect found([:landmark(the_move, :after)]) == [4, 5, 6, 7, 8, 9, 10, 11, 12]
  expect found([:landmark(the_move, :before)]) == [1, 10, 11]
}

test "around reaches sixty days each way" {
  expect found([:landmark(the_dog, :around)]) == [7, 8, 12]
  expect possible_dates(small_library(), [:landmark(the_dog, :around)])
    == [Span { first: samples.at("2019-02-05 12:00:00"), last: samples.at("2019-06-05 13:00:00") }]
}

test "a landmark that's a print keeps whatever could be on that side of it" {
  expect found([:landmark(12, :after)]) == [7, 8, 9, 12]
  expect found([:landmark(10, :before)]) == [1, 2, 3, 4, 10, 11]
}

test "every person has to fit, and any one of the places" {
  expect found([:person(:maya, true), :person(:ana, true)]) == [4]
  expect found([:person(:maya, true), :person(:biscuit, false)]) == [1, 4, 5, 6]
  expect found([:places([:beach, :garden])]) == [5, 6]
}

test "a memory of an occasion that isn't in the library rules nothing out" {
  expect found([:landmark(99, :before)]).size == 12
}

test "hiding the middle of a burst doesn't split its stack" {
  library = Library([
    shot(1, "2015-07-01 10:00:00", :flat, [:maya]),
    shot(2, "2015-07-01 10:00:03"),
    shot(3, "2015-07-01 10:00:06", :flat, [:maya]),
  ])

  stacks = Search(library, [:person(:maya, true)]).sift(library.occasions[0])
  expect stacks.map(stack => (stack.frames.size, ids(stack.kept))) == [(3, [1, 3])]
}

test "Biscuit counts toward how many are in it, and any one of the numbers will do" {
  expect found([:headcounts([:two])]) == [4, 9]
  expect found([:headcounts([:one]), :person(:biscuit, true)]) == [7, 8]
  expect found([:headcounts([:one, :two])]).size == 12
}

test "five and more share a headcount, and a photo of nobody has none" {
  crowds = List.filled_by(9, size => shot(1, "2015-07-01 10:00:00", :flat, Person.all[..size]))
  expect crowds.map(photo => Text(photo.headcount()?.label else "none"))
    == ["none", "1", "2", "3", "4", "5+", "5+", "5+", "5+"]
}

test "the flat and the house are indoors, and the garden isn't" {
  expect found([:setting(:indoors)]) == [1, 2, 3, 4, 7, 8, 9]
  expect found([:setting(:outdoors)]) == [5, 6, 10, 11, 12]
}

test "how many, and indoors or outdoors, leave every date" {
  memory: Memory = each(Memory.headcounts([:two]), :headcounts([:four]), :setting(:indoors))
  expect possible_dates(small_library(), [memory]) == [small_library().span]
}

test "a thing goes by the photo itself, and not by its occasion" {
  library = Library([
    Photo { ..shot(1, "2018-02-03 11:00:00"), thing: :snowman },
    shot(2, "2018-02-03 11:10:00"),
    Photo { ..shot(3, "2018-02-03 11:20:00"), thing: :snowman },
  ])

  expect ids(Search(library, [:things([:sled, :snowman])]).photos_in(library)) == [1, 3]
  expect ids(Search(library, [:things([:snapshot])]).photos_in(library)) == [2]
}

test "any one of the times of day will do, and a print could be from any" {
  expect found([:day_parts([:morning])]) == [10, 11, 12]
  expect found([:day_parts([:morning, :evening])]) == [4, 10, 11, 12]
  expect found([:day_parts([:afternoon])]) == [1, 2, 3, 5, 6, 7, 8, 9, 10, 11, 12]
}

test "one moment of a print has to fit both its date and its time of day" {
  library = Library([
    shot(1, "2014-12-31 12:30:00"),
    shot(2, "2015-06-01 09:00:00"),
    scan(3, "2014-01-01", "2014-12-31"),
  ])

  (part, kept) = each((DayPart.morning, 2), (:afternoon, 3), (:evening, 3))
  search = Search(library, [:landmark(1, :after), :day_parts([part])])
  expect ids(search.photos_in(library)) == [kept]
}
