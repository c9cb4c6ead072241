import ./samples { at, range, scan, shot }

test "the axis covers whole years, a unit to a month" {
  axis = Axis.of(range("2019-03-05", "2020-02-01"))
  expect axis.months() == 24
  expect axis.position(at("2019-01-01 00:00:00")) == 0.0
  expect axis.position(at("2020-02-15 12:00:00")) == 13.5
}

test "each dated photo is counted in its month, and a print in none" {
  expect Axis.of(range("2019-01-01", "2019-12-31")).tally([
    shot(1, "2019-01-31 23:59:59"),
    shot(2, "2019-02-01 00:00:00"),
    shot(3, "2019-02-28 12:00:00"),
    scan(4, "2019-03-01", "2019-03-31"),
    shot(5, "2019-12-31 23:59:59"),
  ]) == [1, 2, 0, 0, 0, 0, 0, 0, 0, 0, 0, 1]
}
