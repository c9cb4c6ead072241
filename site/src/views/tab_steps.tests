// Steps and answers that the page tests share.
import json
import test_tabs { BrowserTab, css, open_blank_tab, open_tab }
import time { Date }
import ../family/camera
import ../family/story
import ../rules/calendar
import ../rules/captions
import ../rules/notebook { Notebook }
import ../rules/photos { Photo }

// The buttons that say what the father remembers.
pub const his_answers: List<Text> = ["Winter", "After the move", "Before the dog arrived"]

pub fn press_each(tab: BrowserTab, buttons: [Text]) {
  for button in buttons { tab.click(button) }
}

pub fn open_and_press(buttons: [Text]) -> BrowserTab {
  tab = open_tab("/")
  press_each(tab, buttons)
  tab
}

pub fn open_with_his_memory() -> BrowserTab { open_and_press(his_answers) }

pub fn open_with_saved(text: Str) -> BrowserTab {
  tab = open_blank_tab()
  tab.store(:local, "notebook", text)
  tab.visit("/")
  tab
}

pub fn saved_notebook(tab: BrowserTab) -> Notebook {
  json.decode<Notebook>(tab.stored(:local, "notebook") else "")
}

pub fn headline(tab: BrowserTab) -> Text { tab.texts(css("#headline")).join("") }

pub fn tally(tab: BrowserTab) -> Text { tab.texts(css("#tally")).join("") }

// Each lane's phrase, and then its count.
pub fn lanes(tab: BrowserTab) -> List<Text> { tab.texts(css(".lane :is(.phrase, .left)")) }

// The last lane's phrase and count.
pub fn last_lane(tab: BrowserTab) -> List<Text> {
  tab.texts(css(".lane:last-child :is(.phrase, .left)"))
}

pub fn days_of(photo: Photo) -> List<Date> {
  calendar.date_of(photo.taken.first).through(calendar.date_of(photo.taken.last))
}

pub fn is_winter(day: Date) -> Bool { day.month is 12 | 1 | 2 }

// The photos that fit the father's memory, worked out a day at a time without the search's code.
pub fn his_photos() -> List<Photo> {
  camera.all_photos().filter(photo => {
    days_of(photo).any(day => is_winter(day) and story.moving_day < day < story.dog_day)
  })
}

pub fn photos_on(day: Str) -> List<Photo> {
  camera.all_photos().filter(photo => not photo.is_print() and "{days_of(photo)[0]}" == day)
}

// A photo of 18 Dec 2016, which has a burst of seven that starts at 17:05:25.
pub fn sledding_at(time: Str) -> Photo {
  found = photos_on("2016-12-18").first_where(photo => captions.photo_date(photo).ends_with(time))
  found else panic("no photo was taken then")
}

pub fn open_photo(tab: BrowserTab, photo: Photo) { tab.click("Open {captions.photo_label(photo)}") }

pub fn open_first_picture(tab: BrowserTab) {
  tab.click(css(".occasion:first-child .tile:first-child .picture"))
}

pub fn download(tab: BrowserTab) -> Text {
  tab.click("Download the list")
  tab.downloads()[0].text()
}

pub fn lines_for(photos: [Photo]) -> Text {
  photos.map(photo => "Photo {photo.id}: {captions.photo_label(photo)}\n").join("")
}

// `is_visible` is also true of something that's scrolled out of the window.
pub fn is_in_window(tab: BrowserTab, target: Str, window_height: Int) -> Bool {
  box = tab.bounding_box(target)
  box.y >= 0.0 and box.y + box.height <= F64(window_height)
}
