import test_tabs { css }
import ../family/camera
import ../family/story
import ./tab_steps { days_of, his_photos, is_winter, open_with_his_memory }

with test_tabs

test "each lane counts what's left after it" {
  tab = open_with_his_memory()
  photos = camera.all_photos()
  counts = [
    photos.count(photo => days_of(photo).any(is_winter)),
    photos.count(photo => days_of(photo).any(day => is_winter(day) and day > story.moving_day)),
    his_photos().size,
  ]

  expect tab.texts(css(".lane .phrase"))
    == ["in winter", "after the move", "before the dog arrived"]
  expect tab.texts(css(".lane .left")) == counts.map(count => "{count.with_commas()} left")
}

test "a lane is drawn over the dates that its memory leaves" {
  tab = open_with_his_memory()
  tab.click("Forget in winter")
  tab.click("Forget before the dog arrived")

  // From January 2005, 20 August 2016 is 139.6 months on, and the end of 2026 is 264.
  expect tab.attribute(css(".lane .band"), "x") == "139.6"
  expect tab.attribute(css(".lane .band"), "width") == "124.4"
}
