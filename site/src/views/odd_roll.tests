// A small roll with what the family's lacks: bursts that a search can partly hide.
import ../album { Roll }
import ../rules/photos { Photo }
import ../rules/samples { scan, shot }

pub fn odd_photos() -> List<Photo> {
  [
    // People run in and out of this burst.
    shot(1, "2015-07-01 10:00:00", :flat, [:ana]),
    shot(2, "2015-07-01 10:00:02", :flat, [:maya]),
    shot(3, "2015-07-01 10:00:04", :flat, [:ana]),
    shot(4, "2015-07-01 10:00:06", :flat, [:maya, :theo]),
    shot(5, "2015-07-01 10:30:00", :flat, [:ana]),
    shot(6, "2015-07-01 11:00:00", :flat, [:maya]),
    // Winter begins in the middle of this one.
    shot(7, "2015-11-30 23:59:59", :flat, [:ana]),
    shot(8, "2015-12-01 00:00:01", :flat, [:maya]),
    scan(9, "2016-01-01", "2016-11-30", :farm, [:rose]),
  ] + story_days(10)
}

// The page needs these three days in any roll, for its first landmarks and its first hunt.
pub fn story_days(first_id: Int) -> List<Photo> {
  [
    shot(first_id, "2016-08-20 12:00:00", :house, [:dad]),
    shot(first_id + 1, "2018-02-03 12:00:00", :garden, [:dad]),
    shot(first_id + 2, "2019-04-06 12:00:00", :house, [:biscuit]),
  ]
}

pub fn odd_photo(id: Int) -> Photo { odd_photos()[id - 1] }

pub data OddRoll { roll: List<Photo> = odd_photos() }

pub OddRoll is Roll {
  fn photos(self) -> List<Photo> { @roll }
}
