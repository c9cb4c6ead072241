import test_tabs { css, open_tab }
import ../rules/captions
import ./tab_steps { open_with_his_memory, photos_on }

with test_tabs

test "a collected photo outlasts a reload, and a memory that rules it out" {
  (tab, photo) = (open_with_his_memory(), photos_on("2016-12-18")[0])
  tab.click("Collect {captions.photo_label(photo)}")
  tab.reload()
  tab.click("Collected (1)")
  expect not tab.is_visible("Doesn't fit your memories")
  tab.click("Before the move")
  expect tab.is_visible("Doesn't fit your memories")
  tab.click("Download the list")
  expect tab.downloads()[0].text()
    == "Photo {photo.id}: Dad, Ana, Maya and Theo in the Alder Road garden, 18 Dec 2016, 16:36:35\n"
}

test "collecting an occasion takes its likely photos, each of them once" {
  tab = open_with_his_memory()
  tab.click("Theo: not sure")
  likely = photos_on("2016-12-18").filter(photo => photo.people.has(:theo))
  tab.click("Collect {captions.photo_label(likely[1])}")
  tab.click("Collect the likely photos of 18 Dec 2016")
  tab.click("Collected ({likely.size})")
  expect tab.texts(css(".collection small")) == likely.map(captions.photo_date)
}

test "putting everything back can be undone, without losing what was collected since" {
  set_time_limit(120s)
  (tab, photos) = (open_with_his_memory(), photos_on("2016-12-18"))
  tab.click("Collect {captions.photo_label(photos[0])}")
  tab.click("Collected (1)")
  tab.click("Put them all back")
  expect tab.has_text(css(".empty"), "Press the heart")
  tab.click("Likely photos")
  tab.click("Collect {captions.photo_label(photos[1])}")
  tab.click("Undo")
  expect tab.is_visible("Collected (2)")
}
