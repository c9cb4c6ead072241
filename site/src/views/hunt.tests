import test_tabs { css, open_tab }
import ./tab_steps { headline, his_photos, open_photo, photos_on }

with test_tabs

test "the father finds his picture" {
  set_time_limit(120s)
  (tab, photos) = (open_tab("/"), photos_on("2018-02-03"))
  expect tab.is_visible("“It was in winter, after the move and before the dog arrived.”")
  tab.click("Search by this memory")
  expect headline(tab) == "{his_photos().size} photos could be the one"
  tab.click("Go to 2018")
  open_photo(tab, photos.first_where(photo => photo.seed != photos[0].seed) else panic("too few"))
  tab.click("Is this the one, Dad?")
  expect tab.texts(css(".reply")) == ["So close. It's another photo from this occasion."]
  tab.click(css("#frame-{photos[0].id}"))
  tab.click("Is this the one, Dad?")
  expect tab.texts(css(".reply")) == ["That's the one!"]
  tab.reload()
  expect tab.is_visible("Maya and Theo in the Alder Road garden, on 3 Feb 2018.")
}

test "a hunt stays put away until another is asked for, whose clues replace the memories" {
  tab = open_tab("/")
  tab.click("Around the move")
  tab.click("Put this memory away")
  tab.reload()
  expect tab.count(css(".hunt")) == 0
  tab.click("Chase a memory")
  tab.click("Search by this memory")
  expect tab.texts(css(".hunt p")) == ["“It was {listed(tab.texts(css(".phrase")))}.”"]
}
