import test_tabs { css, open_tab }
import ./tab_steps { open_with_his_memory }

with test_tabs

const field = "What does the family call it?"

test "a named occasion becomes a landmark, in date order, that can narrow the search" {
  set_time_limit(120s)
  tab = open_with_his_memory()
  tab.click("Name the occasion of 25 Dec 2016")
  tab.type(field, " our first Christmas ")
  tab.press("enter")
  tab.reload()
  expect tab.texts(css(".landmarks b")) == ["the move", "our first Christmas", "the dog arrived"]
  tab.click("After our first Christmas")
  expect tab.texts(css(".occasion .date"))[..2] == ["About 2015–2017", "31 Dec 2016"]
}

test "a bad name is refused, and a form that's abandoned changes nothing" {
  tab = open_tab("/")
  tab.click("Rename the move")
  tab.type(field, "  ")
  tab.click("Save landmark")
  expect tab.is_visible("Give it a name, such as “the move”.")
  tab.type(field, "The dog arrived")
  tab.click("Save landmark")
  expect tab.is_visible("Another landmark already has that name.")
  tab.type(field, "the dog  arrived")
  tab.click("Save landmark")
  expect tab.texts(css(".landmarks b")) == ["the move", "the dog arrived"]
  tab.press("escape")
  tab.click("Rename the move")
  expect tab.value(field) == "the move"
}

test "a memory follows its landmark's new name, and outlasts the name" {
  tab = open_tab("/")
  tab.click("After the move")
  tab.click("Rename the move")
  tab.type(field, "moving day")
  tab.click("Save landmark")
  expect tab.texts(css(".phrase")) == ["after moving day"]
  tab.click("Rename moving day")
  tab.click("Remove name")
  expect tab.texts(css(".phrase")) == ["after 20 Aug 2016"]
  expect tab.texts(css(".landmarks b")) == ["the dog arrived"]
}
