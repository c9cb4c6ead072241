import ./samples { shot, small_library, the_dog, the_move }
import ./search { Search }

test "a hunt's clues use the nearest landmarks" {
  library = small_library()
  expect Hunt.for_photo(library.photos[4], [1, the_move, the_dog, 9], library).clues == [
    :seasons([:winter]),
    :landmark(the_move, :after),
    :landmark(the_dog, :before),
    :person(:maya, true),
  ]
}

test "a hunt's clues never rule out its photo" {
  library = small_library()
  photo = library.photos[each(0..9)]
  hunt = Hunt.for_photo(photo, library.occasions.map(occasion => occasion.id()), library)
  expect Search(library, hunt.clues).keeps(photo)
}

test "any frame of the burst is right, and the rest of the occasion is close" {
  library = Library([
    shot(1, "2015-07-01 10:00:00"),
    shot(2, "2015-07-01 10:00:01"),
    shot(3, "2015-07-01 11:00:00"),
    shot(4, "2015-07-02 11:00:00"),
  ])

  hunt = Hunt { photo: 2, clues: [] }
  expect library.photos.map(photo => hunt.judge(photo, library))
    == [:right, :right, :same_occasion, :wrong]
}
