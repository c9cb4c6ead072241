test is_short_trip {
  10, 0  => true
  -6, 8  => true
  10, 1  => false
  0, -11 => false
}

test "places are near each other just when they're in one neighborhood" {
  neighborhoods: List<List<Place>> = [
    [:flat, :canal],
    [:house, :garden, :common, :school],
    [:beach, :harbor],
  ]

  for place in Place.all {
    expected: List<Place> = neighborhoods.first_where(it => it.has(place)) else [place]
    expect Place.all.filter(other => place.is_near(other)) == expected
  }
}
