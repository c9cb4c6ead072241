import ./samples { at, range }

test "the axis covers whole years, a unit to a month" {
  axis = Axis.of(range("2019-03-05", "2020-02-01"))
  expect axis.months() == 24
  expect axis.position(at("2019-01-01 00:00:00")) == 0.0
  expect axis.position(at("2020-02-15 12:00:00")) == 13.5
}
