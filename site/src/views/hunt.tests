import test_tabs { css, open_tab }
import ./tab_steps { headline, his_photos, open_photo, photos_on }

with test_tabs

test "the father finds his picture" {
  set_time_limit(120s)
  (tab, photos) = (open_tab("/"), photos_on("2018-02-03"))
  expect tab.is_visible("“It was in winter, after the move and before the dog arrived.”")
  tab.click("Search by this memory")
  expect headline(tab) == "{his_photos().size} photos could be the one"
  tab.click("Go to 2018")
  open_photo(tab, photos.first_where(photo => photo.seed != photos[0].seed) else panic("too few"))
  tab.click("Is this the one, Dad?")
  expect tab.texts(css(".reply")) == ["So close. It's another photo from this occasion."]
  tab.click(css("#frame-{photos[0].id}"))
  tab.click("Is this the one, Dad?")
  expect tab.texts(css(".reply")) == ["That's the one!"]
  tab.reload()
  expect tab.is_visible("Maya and Theo in the Alder Road garden, on 3 Feb 2018.")
}

test "a hunt stays put away until another is asked for, whose clues replace the memories" {
  tab = open_tab("/")
  tab.click("Around the move")
  tab.click("Put this memory away")
  tab.reload()
  expect tab.count(css(".hunt")) == 0
  tab.click("Chase a memory")
  tab.click("Search by this memory")
  expect tab.texts(css(".hunt p")) == ["“It was {listed(tab.texts(css(".phrase")))}.”"]
}

const first_memory = "“It was in winter, after the move and before the dog arrived.”"
const way_back = "Back to Dad's first memory"

test "Dad's first memory can be got back, and searched by again after a stray answer" {
  tab = open_tab("/")
  for button in ["Summer", "Try another memory"] { tab.click(button) }
  tab.reload()
  tab.click(way_back)
  expect tab.is_visible(first_memory) and tab.texts(css(".phrase")) == ["in summer"]

  tab.click("Search by this memory")
  expect headline(tab) == "264 photos could be the one"
  expect not tab.is_visible("Search by this memory")
  for button in ["Biscuit: not sure", "Search by this memory"] { tab.click(button) }
  expect headline(tab) == "264 photos could be the one"
}
