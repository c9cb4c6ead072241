import ./library { Library }
import ./memories { Memory }
import ./samples { at, range, scan, shot }

fn showing(thing: Thing, photo: Photo) -> Photo { Photo { ..photo, thing } }

fn toy_library() -> Library {
  Library([
    showing(:snowman, shot(1, "2018-01-10 12:00:00")),
    showing(:snowman, shot(2, "2016-02-10 12:00:00")),
    showing(:kite, scan(3, "2016-03-01", "2016-06-01")),
    showing(:kite, shot(4, "2017-04-30 23:59:59")),
    showing(:basket, shot(5, "2019-04-06 12:00:00")),
    showing(:wedding, shot(6, "2008-06-14 12:00:00")),
    shot(7, "2012-07-01 12:00:00"),
  ])
}

fn dates(things: [Thing]) -> List<Span> { Memory.things(things).dates(toy_library()) }

test "a thing leaves its seasons from its first photo to its last, even in a year with none" {
  expect dates([:snowman]) == [
    Span { first: at("2016-02-10 12:00:00"), last: at("2016-02-29 23:59:59") },
    range("2016-12-01", "2017-02-28"),
    Span { first: at("2017-12-01 00:00:00"), last: at("2018-01-10 12:00:00") },
  ]
}

test "a print counts for a season that it touches by one day" {
  expect dates([:kite]) == [range("2016-03-01", "2016-08-31"), range("2017-03-01", "2017-04-30")]
}

test "several things leave nothing in between" {
  expect dates([:basket, :wedding])
    == [Span.at(at("2008-06-14 12:00:00")), Span.at(at("2019-04-06 12:00:00"))]
}

test "two things' dates are joined where they meet, and neither borrows the other's seasons" {
  expect dates([:kite, :snowman]) == [
    Span { first: at("2016-02-10 12:00:00"), last: at("2016-08-31 23:59:59") },
    range("2016-12-01", "2017-04-30"),
    Span { first: at("2017-12-01 00:00:00"), last: at("2018-01-10 12:00:00") },
  ]
}

test "nothing special leaves every date, and a thing that's in no photo leaves none" {
  expect dates([:snapshot]) == [toy_library().span]
  expect dates([:snowman, :snapshot]) == [toy_library().span]
  expect dates([:tent]).is_empty()
}
