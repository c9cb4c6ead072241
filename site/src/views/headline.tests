import test_tabs { css }
import ./tab_steps { headline, his_photos, open_with_his_memory }

with test_tabs

test "undoing a fresh start brings back just the earlier memories" {
  set_time_limit(120s)
  tab = open_with_his_memory()
  tab.click("Start over")
  expect headline(tab) == "5,763 photos could be the one"
  expect tab.texts(css("#tally")) == ["From 726 of 726 occasions, with 65 roughly dated prints"]
  tab.click("Maya: not sure")
  tab.click("Undo")
  expect headline(tab) == "{his_photos().size} photos could be the one"
}

test "the tally counts only the occasions and prints that are left" {
  prints = his_photos().count(photo => photo.is_print())
  expect open_with_his_memory().texts(css("#tally"))
    == ["From 32 of 726 occasions, with {prints} roughly dated prints"]
}
