import test_tabs { open_tab, role }
import ../family/camera
import ./tab_steps { days_of, headline, his_answers, his_photos, open_with_his_memory, press_each }

with test_tabs

test "winter, after the move and before the dog leaves the photos that it should" {
  set_time_limit(120s)
  tab = open_with_his_memory()
  expect headline(tab) == "{his_photos().size} photos could be the one"
  tab.reload()
  expect headline(tab) == "{his_photos().size} photos could be the one"
  press_each(tab, his_answers)
  expect headline(tab) == "5,763 photos could be the one"
}

test "a person goes from in the picture, to not in it, to not sure" {
  (tab, photos) = (open_with_his_memory(), his_photos())
  with_theo = photos.count(photo => photo.people.has(:theo))
  tab.click("Theo: not sure")
  expect headline(tab) == "{with_theo} photos could be the one"
  tab.click("Theo: in the picture")
  expect headline(tab) == "{photos.size - with_theo} photos could be the one"
  tab.click("Theo: not in it")
  expect headline(tab) == "{photos.size} photos could be the one"
}

test "either of two seasons will do, and each can be taken back alone" {
  set_time_limit(120s)
  (tab, photos) = (open_tab("/"), camera.all_photos())
  tab.click("Spring")
  tab.click("Autumn")
  either = photos.count(photo => days_of(photo).any(day => day.month is 3..=5 | 9..=11))
  expect headline(tab) == "{either.with_commas()} photos could be the one"
  tab.click("Spring")
  autumn = photos.count(photo => days_of(photo).any(day => day.month is 9..=11))
  expect headline(tab) == "{autumn.with_commas()} photos could be the one"
}

test "either of two places will do" {
  tab = open_with_his_memory()
  for place in ["Fox Wood", "Old Town"] {
    tab.type("Places", place[..3])
    tab.click(role(:option, place))
  }

  expected = his_photos().count(photo => photo.place is :woods | :town)
  expect headline(tab) == "{expected} photos could be the one"
}

test "a place is found despite the space that a phone's keyboard adds to a word" {
  tab = open_tab("/")
  tab.type("Places", "farm ")
  expect tab.texts(role(:option)) == ["Rose's farm"]
}

test "two tabs add to the same memories" {
  (first, second) = (open_tab("/"), open_tab("/"))
  first.click("Winter")
  second.click("After the move")
  first.click("Before the dog arrived")
  expect headline(second) == "{his_photos().size} photos could be the one"
}
