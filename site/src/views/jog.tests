import test_tabs { css, open_tab }
import ./tab_steps { headline, open_with_his_memory }

with test_tabs

test "an answer becomes a memory, and a skipped question doesn't" {
  set_time_limit(120s)
  tab = open_tab("/")
  tab.click("Jog my memory")
  expect tab.texts(css(".jog h3")) == ["the move"]
  tab.click("I can't say")
  expect tab.texts(css(".jog h3")) == ["the dog arrived"]
  tab.click("After this")
  date = tab.texts(css(".jog hgroup p"))[0]
  tab.click("Before this")
  count = tab.texts(css(".jog .link"))[0].split(' ').list()[2]
  tab.click(css(".jog .link"))
  expect tab.texts(css(".phrase")) == ["after the dog arrived", "before {date}"]
  expect headline(tab) == "{count} photos could be the one"
}

test "recognizing the occasion opens it" {
  tab = open_with_his_memory()
  tab.click("Jog my memory")
  title = tab.texts(css(".jog h3"))
  tab.click("It was then!")
  expect tab.texts(css(".viewer h3")) == title and tab.count(css(".jog")) == 0
}
