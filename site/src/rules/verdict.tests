import ./samples { at, range, small_library, the_move }

fn verdict_on(id: Int) -> Verdict? {
  library = small_library()
  judge(try library.photo(id), [:seasons([:winter]), :landmark(the_move, :after)], library)
}

expect verdict_on(5) == :fits
expect verdict_on(11) == :could_fit([range("2016-12-01", "2016-12-01")], DayPart.all)
expect verdict_on(6) == :ruled_out_by([:seasons([:winter])])
expect verdict_on(10) == :ruled_out_together

test "every memory that rules a photo out is named, in the order that they were given" {
  library = small_library()
  memories: List<Memory> = [
    :person(:biscuit, true),
    :person(:maya, true),
    :seasons([:winter]),
    :landmark(the_move, :before),
  ]

  at_the_beach = library.photos[5]
  expect judge(at_the_beach, memories, library)
    == :ruled_out_by([memories[0], memories[2], memories[3]])
}

test "a print is given each part of its range that fits, unless all of it does" {
  library = small_library()
  (from_2016, from_2019) = (library.photos[10], library.photos[11])
  expect judge(from_2016, [:seasons([:winter])], library) == :could_fit(
    [range("2016-01-01", "2016-02-29"), range("2016-12-01", "2016-12-01")],
    DayPart.all,
  )
  expect judge(from_2019, [:landmark(the_move, :after), :person(:rose, true)], library) == :fits
}

test "a print fits a time of day only in those hours, unless every time will do" {
  library = small_library()
  print = library.photos[11]
  mornings = Span { first: at("2019-02-28 05:00:00"), last: at("2019-10-31 11:59:59") }
  expect judge(print, [:day_parts([:morning])], library) == :could_fit([mornings], [:morning])
  expect judge(print, [:day_parts([:evening])], library) == :could_fit([print.taken], [:evening])
  expect judge(print, [:day_parts(DayPart.all)], library) == :fits
}

test "a dated photo fits its own time of day, and is ruled out by the others" {
  library = small_library()
  (at_noon, otherwise) = (library.photos[0], Memory.day_parts([:morning, :evening]))
  expect judge(at_noon, [:day_parts([:afternoon])], library) == :fits
  expect judge(at_noon, [otherwise], library) == :ruled_out_by([otherwise])
}
