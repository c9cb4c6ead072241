fn span(first: Instant, last: Instant) -> Span { Span { first, last } }

test "spans that share only one end still meet" {
  expect intersect([span(1, 5)], [span(5, 9)]) == [span(5, 5)]
  expect span(1, 5).touches([span(5, 9)])
  expect intersect([span(1, 4)], [span(5, 9)]).is_empty()
  expect not span(1, 4).touches([span(5, 9)])
}

test "a span touches dates that lie wholly inside it, but not a gap between dates" {
  expect span(1, 9).touches([span(4, 5)])
  expect not span(4, 5).touches([span(1, 3), span(6, 9)])
}

expect intersect([span(1, 4), span(7, 12)], [span(3, 8)]) == [span(3, 4), span(7, 8)]
