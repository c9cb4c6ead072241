import ../family/camera
import ./captions
import ./library { Library }
import ./samples { at, range }
import ./search { Search }

test "each part runs from its first second to its last, and the evening runs past midnight" {
  date = each("2018-02-03", "1969-12-31")
  for (clock, part) in [
    ("00:00:00", DayPart.evening),
    ("04:59:59", :evening),
    ("05:00:00", :morning),
    ("11:59:59", :morning),
    ("12:00:00", :afternoon),
    ("16:59:59", :afternoon),
    ("17:00:00", :evening),
    ("23:59:59", :evening),
  ] {
    expect part_of(at("{date} {clock}")) == part
  }
}

fn between(first: Str, last: Str) -> Span { Span { first: at(first), last: at(last) } }

test "a year is trimmed at its ends, and stays in one piece" {
  year = range("2014-01-01", "2014-12-31")
  expect trim([year], [:morning]) == [between("2014-01-01 05:00:00", "2014-12-31 11:59:59")]
  expect trim([year], [:afternoon]) == [between("2014-01-01 12:00:00", "2014-12-31 16:59:59")]
  expect trim([year], [:evening]) == [year] and trim([year], DayPart.all) == [year]
  expect trim([year], []).is_empty()
}

test "one second is enough to touch a part" {
  night = between("2014-06-01 17:00:00", "2014-06-02 04:59:59")
  expect not touches_day_parts(night, [:morning, :afternoon])
  expect touches_day_parts(Span { ..night, last: night.last + 1 }, [:morning])
  expect touches_day_parts(Span { ..night, first: night.first - 1 }, [:afternoon])
}

type Hours = Int where 0 <= it <= 50

test "trimming agrees with going an hour at a time" (
  start: Hours,
  length: Hours,
  parts: List<DayPart>,
) {
  // These hours lie on both sides of 1970, where instants turn negative.
  hours = List.filled_by(length + 1, i => start + i - 24)
  hourly = hours.map(it => Span { first: it * 3600, last: it * 3600 + 3599 })
  span = Span { first: hourly[0].first, last: hourly[length].last }
  fitting = hourly.filter(it => parts.has(part_of(it.first)))
  expect touches_day_parts(span, parts) != fitting.is_empty()
  if fitting.is_empty() {
    expect trim([span], parts).is_empty()
  } else {
    expect trim([span], parts)
      == [Span { first: fitting[0].first, last: fitting[fitting.size - 1].last }]
  }
}

table is_during(part: DayPart, clock: Str) -> Bool {
  :morning   | _ => "05:00:00" <= clock <= "11:59:59"
  :afternoon | _ => "12:00:00" <= clock <= "16:59:59"
  :evening   | _ => clock >= "17:00:00" or clock <= "04:59:59"
}

test "each of the family's photos goes by the time that the viewer shows, if it shows one" {
  (library, part) = (Library(camera.all_photos()), each(DayPart.all))
  search = Search(library, [:day_parts([part])])
  for photo in library.photos {
    (_, clock) = captions.photo_date(photo).cut_text(", ")
    expect search.keeps(photo) == if clock is some(shown) { is_during(part, shown) } else { true }
  }
}
