// The library is grouped once, as the page opens. It depends on no var, so nothing changes it.
import time { Date }
import ./family/camera
import ./rules/axis { Axis }
import ./rules/calendar
import ./rules/library { Library, Occasion }

pub live library = Library(camera.all_photos())
pub live scale = Axis.of(@library.span)

// Finds an occasion that the story is known to have.
pub fn occasion_on(day: Date) -> Occasion {
  found: read Occasion? = @library.occasions.first_where(
    occasion => calendar.date_of(occasion.photos[0].taken.first) == day
  )
  found else panic("the story has no occasion on that day")
}
