import ./samples { range, small_library, the_move }

fn verdict_on(id: Int) -> Verdict? {
  library = small_library()
  judge(try library.photo(id), [:seasons([:winter]), :landmark(the_move, :after)], library)
}

expect verdict_on(5) == :fits
expect verdict_on(11) == :could_fit([range("2016-12-01", "2016-12-01")])
expect verdict_on(6) == :ruled_out_by([:seasons([:winter])])
expect verdict_on(10) == :ruled_out_together

test "every memory that rules a photo out is named, in the order that they were given" {
  library = small_library()
  memories: List<Memory> = [
    :person(:biscuit, true),
    :person(:maya, true),
    :seasons([:winter]),
    :landmark(the_move, :before),
  ]

  at_the_beach = library.photos[5]
  expect judge(at_the_beach, memories, library)
    == :ruled_out_by([memories[0], memories[2], memories[3]])
}

test "a print is given each part of its range that fits, unless all of it does" {
  library = small_library()
  (from_2016, from_2019) = (library.photos[10], library.photos[11])
  expect judge(from_2016, [:seasons([:winter])], library)
    == :could_fit([range("2016-01-01", "2016-02-29"), range("2016-12-01", "2016-12-01")])
  expect judge(from_2019, [:landmark(the_move, :after), :person(:rose, true)], library) == :fits
}
