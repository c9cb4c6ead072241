import ./samples { range, small_library, the_move }

fn verdict_on(id: Int) -> Verdict? {
  library = small_library()
  judge(try library.photo(id), [:seasons([:winter]), :landmark(the_move, :after)], library)
}

expect verdict_on(5) == :fits
expect verdict_on(11) == :could_fit([range("2016-12-01", "2016-12-01")])
expect verdict_on(6) == :ruled_out_by([:seasons([:winter])])
expect verdict_on(10) == :ruled_out_together
