// Steps and answers that the page tests share.
import test_tabs { BrowserTab, css, open_tab }
import ../family/camera
import ../family/story
import ../rules/calendar
import ../rules/photos { Photo }

pub fn open_with_his_memory() -> BrowserTab {
  tab = open_tab("/")
  for answer in ["Winter", "After the move", "Before the dog arrived"] { tab.click(answer) }
  tab
}

pub fn headline(tab: BrowserTab) -> Text { tab.texts(css("#headline")).join("") }

// The photos that fit the father's memory, worked out a day at a time without the search's code.
pub fn his_photos() -> List<Photo> {
  camera.all_photos().filter(photo => {
    days = calendar.date_of(photo.taken.first).through(calendar.date_of(photo.taken.last))
    days.any(day => day.month is 12 | 1 | 2 and story.moving_day < day < story.dog_day)
  })
}
