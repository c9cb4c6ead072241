import ./photos { Photo }
import ./samples { scan, shot }

// The ids of what came before and after an occasion.
fn beside(id: Int, photos: [Photo]) -> (Int?, Int?) {
  library = Library(photos)
  occasion = library.occasion(id) else panic("no occasion has that id")
  (before(library, occasion).map(it => it.id()), after(library, occasion).map(it => it.id()))
}

test "an occasion that shares even a second with a print's range is on neither side" {
  expect beside(7, [
    shot(1, "2014-12-30 12:00:00"),
    shot(2, "2014-12-31 23:00:00"),
    shot(3, "2015-01-01 00:00:00"),
    shot(4, "2015-12-31 23:59:59"),
    shot(5, "2016-01-01 01:00:00"),
    shot(6, "2016-01-02 12:00:00"),
    scan(7, "2015-01-01", "2015-12-31"),
  ]) == (some(1), some(6))
}

test "prints aren't offered, even if they're wholly on one side" {
  expect beside(2, [
    scan(1, "2014-01-01", "2014-12-31"),
    shot(2, "2015-07-01 12:00:00"),
    scan(3, "2016-01-01", "2016-12-31"),
  ]) == (none, none)
}

test "of two occasions that meet in one second, the nearer is offered" {
  photos = [
    shot(1, "2015-07-01 12:00:00"),
    shot(2, "2015-07-02 12:00:00"),
    shot(3, "2015-07-02 13:00:00"),
    shot(4, "2015-07-02 13:00:00", :beach),
    shot(5, "2015-07-09 12:00:00"),
  ]

  expect beside(5, photos) == (some(4), none)
  expect beside(each(2, 4), photos) == (some(1), some(5))
}
