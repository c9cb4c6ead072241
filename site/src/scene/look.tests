import ../rules/samples { scan, shot }

test "a scene has the season and the light of its moment" {
  evening = Look.of(shot(1, "2018-01-05 19:00:00"))
  expect evening.land() == :snowy and evening.light == :night
  expect Look.of(shot(1, "2018-07-05 19:00:00")).light == :golden
}

test "a print has no hour, so it's drawn by day" {
  expect Look.of(scan(1, "2018-01-01", "2018-01-02")).light == :bright
}

test "a print shows a season only if its whole range is in one" {
  expect Look.of(scan(1, "2017-12-01", "2018-02-28")).season == :winter
  expect Look.of(scan(1, "2018-01-01", "2018-12-31")).season is none
}
