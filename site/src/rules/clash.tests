import ./day_parts { DayPart }
import ./samples { small_library, the_dog, the_move }

fn named(memories: [Memory]) -> List<Memory>? { find(small_library(), memories) }

expect named([]) is none

test "landmarks in the wrong order are named, and the other memories aren't" {
  expect named([
    :seasons([:winter]),
    :landmark(the_move, :before),
    :person(:maya, true),
    :landmark(the_dog, :after),
  ]) == some([:landmark(the_move, :before), :landmark(the_dog, :after)])
}

test "three memories are named when any two of them could be right" {
  memories: List<Memory> = [
    :landmark(the_dog, :around),
    :landmark(12, :after),
    :seasons([:winter]),
    :person(:biscuit, true),
  ]
  expect named(memories) == some([memories[0], memories[2], memories[3]])
}

test "the dog can't be in a picture from before he came" {
  memories: List<Memory> = [:person(:biscuit, true), :landmark(the_dog, :before)]
  expect named(memories) == some(memories)
}

test "memories that leave dates don't clash, even if no photo fits them" {
  expect named([:person(:biscuit, true), :seasons([:summer])]) is none
}

test "contradictions are named until the rest could be right" {
  memories: List<Memory> = [
    :seasons([:winter]),
    :landmark(the_move, :around),
    :person(:maya, true),
    :landmark(the_dog, :before),
    :person(:biscuit, true),
    :person(:joe, true),
  ]
  expect find_all(small_library(), memories)
    == [[memories[5]], [memories[3], memories[4]], [memories[0], memories[1]]]
}

test "a time of day is named only if the other memories leave none of its hours" {
  // These leave from 15:00:01 to 20:59:59 on the day of the move.
  (after, before) = (Memory.landmark(the_move, :after), Memory.landmark(4, :before))
  expect named([after, :person(:maya, true), before, :day_parts([:morning])])
    == some([after, before, :day_parts([:morning])])
  expect named([after, before, :day_parts([:morning, each(DayPart.afternoon, :evening)])]) is none
}
