import ./samples { at, range }

expect season_of(at("2020-02-29 23:59:59")) == :winter
expect season_of(at("2020-03-01 00:00:00")) == :spring
expect season_of(at("1969-11-30 23:59:59")) == :autumn
expect hour_of(at("1969-11-30 23:59:59")) == 23

test "a winter runs over the new year, and has its leap day" {
  expect in_seasons(range("2019-01-15", "2020-12-10"), [:winter]) == [
    range("2019-01-15", "2019-02-28"),
    range("2019-12-01", "2020-02-29"),
    range("2020-12-01", "2020-12-10"),
  ]
}

test "the other seasons have three months each, and neighbors join up" {
  year = range("2019-01-01", "2019-12-31")
  expect in_seasons(year, [:spring]) == [range("2019-03-01", "2019-05-31")]
  expect in_seasons(year, [:summer]) == [range("2019-06-01", "2019-08-31")]
  expect in_seasons(year, [:autumn, :summer]) == [range("2019-06-01", "2019-11-30")]
}
