// The library is grouped once, as the page opens. It depends on no var, so nothing changes it.
import time { Date }
import ./family/camera
import ./rules/axis { Axis }
import ./rules/calendar
import ./rules/library { Library, Occasion }
import ./rules/photos { Photo }

// The photos come through a port, so that a test can show the page some that the family never took.
pub port Roll {
  photos() pure -> List<Photo>
}

pub data FamilyRoll {}

pub FamilyRoll is Roll {
  fn photos(self) -> List<Photo> { camera.all_photos() }
}

pub live library = Library(Roll.photos())
pub live scale = Axis.of(@library.span)

// Finds an occasion that the story is known to have.
pub fn occasion_on(day: Date) -> Occasion {
  found: read Occasion? = @library.occasions.first_where(
    occasion => calendar.date_of(occasion.photos[0].taken.first) == day
  )
  found else panic("the story has no occasion on that day")
}
