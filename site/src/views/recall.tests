import test_tabs { BrowserTab, css, open_tab, role }
import ../album { Roll }
import ../family/camera
import ./odd_roll { OddRoll }
import ./tab_steps {
  days_of, headline, his_answers, his_photos, lanes, last_lane, open_and_press, open_first_picture,
  open_with_his_memory, press_each, tally,
}

with test_tabs

test "winter, after the move and before the dog leaves the photos that it should" {
  set_time_limit(120s)
  tab = open_with_his_memory()
  expect headline(tab) == "{his_photos().size} photos could be the one"
  tab.reload()
  expect headline(tab) == "{his_photos().size} photos could be the one"
  press_each(tab, his_answers)
  expect headline(tab) == "5,763 photos could be the one"
}

test "a person goes from in the picture, to not in it, to not sure" {
  (tab, photos) = (open_with_his_memory(), his_photos())
  with_theo = photos.count(photo => photo.people.has(:theo))
  tab.click("Theo: not sure")
  expect headline(tab) == "{with_theo} photos could be the one"
  tab.click("Theo: in the picture")
  expect headline(tab) == "{photos.size - with_theo} photos could be the one"
  tab.click("Theo: not in it")
  expect headline(tab) == "{photos.size} photos could be the one"
}

test "either of two seasons will do, and each can be taken back alone" {
  set_time_limit(120s)
  (tab, photos) = (open_tab("/"), camera.all_photos())
  tab.click("Spring")
  tab.click("Autumn")
  either = photos.count(photo => days_of(photo).any(day => day.month is 3..=5 | 9..=11))
  expect headline(tab) == "{either.with_commas()} photos could be the one"
  tab.click("Spring")
  autumn = photos.count(photo => days_of(photo).any(day => day.month is 9..=11))
  expect headline(tab) == "{autumn.with_commas()} photos could be the one"
}

test "seasons read in the year's order, and their lane goes with the last of them" {
  set_time_limit(120s)
  tab = open_and_press(["Autumn", "Maya: not sure", "Spring", "Winter"])
  expect lanes(tab) == ["in winter, spring or autumn", "3,890 left", "with Maya", "2,019 left"]
  press_each(tab, ["Autumn", "Spring", "Winter"])
  expect lanes(tab) == ["with Maya", "2,981 left"]
  tab.click("Summer")
  expect lanes(tab) == ["with Maya", "2,981 left", "in summer", "976 left"]
}

test "each answer reads in the order offered, in the lane where it was first given" {
  set_time_limit(120s)
  tab = open_and_press(["Evening", "outdoors", "4 in it", "a tent"])
  press_each(tab, ["Summer", "Morning", "2 in it", "a picnic"])
  expect tab.texts(css(".phrase")) == [
    "in the morning or evening",
    "outdoors",
    "with 2 or 4 in it",
    "with a picnic or a tent",
    "in summer",
  ]

  expect tab.texts(css(".lane .left"))
    == ["2,109 left", "1,753 left", "808 left", "82 left", "77 left"]
}

fn add_places(tab: BrowserTab, places: [Text]) {
  for place in places {
    tab.type("Places", place[..3])
    tab.click(role(:option, place))
  }
}

test "places read in the order that they were picked" {
  set_time_limit(120s)
  tab = open_tab("/")
  add_places(tab, ["Gull Bay", "Old Town"])
  expect lanes(tab) == ["at Gull Bay or in Old Town", "1,055 left"]
  tab.reload()
  expect lanes(tab) == ["at Gull Bay or in Old Town", "1,055 left"]
  tab.click("Forget at Gull Bay or in Old Town")
  add_places(tab, ["Old Town", "Gull Bay"])
  expect lanes(tab) == ["in Old Town or at Gull Bay", "1,055 left"]
}

test "taking back the last place takes its lane" with Roll = OddRoll {} {
  tab = open_tab("/")
  add_places(tab, ["Rose's farm"])
  expect lanes(tab) == ["at Rose's farm", "1 left"]
  tab.press_in("Places", "backspace")
  expect lanes(tab).is_empty()
}

test "either of two places will do" {
  tab = open_with_his_memory()
  add_places(tab, ["Fox Wood", "Old Town"])
  expected = his_photos().count(photo => photo.place is :woods | :town)
  expect headline(tab) == "{expected} photos could be the one"
}

test "a place is found despite the space that a phone's keyboard adds to a word" {
  tab = open_tab("/")
  tab.type("Places", "farm ")
  expect tab.texts(role(:option)) == ["Rose's farm"]
}

test "two tabs add to the same memories" {
  (first, second) = (open_tab("/"), open_tab("/"))
  first.click("Winter")
  second.click("After the move")
  first.click("Before the dog arrived")
  expect headline(second) == "{his_photos().size} photos could be the one"
}

test "the time of day follows indoors or outdoors, and has three buttons with no counts" {
  tab = open_tab("/")
  expect tab.texts(css("aside h2"))[5..]
    == ["Indoors or outdoors?", "What time of day?", "Where might it be?"]
  expect tab.texts(css(".day-parts button")) == ["Morning", "Afternoon", "Evening"]
}

test "the morning ends at noon, and is named when it rules a photo out" {
  set_time_limit(120s)
  tab = open_and_press(["Search by this memory", "a snowman", "2 in it", "Morning"])
  expect last_lane(tab) == ["in the morning", "6 left"]
  expect tab.texts(css(".occasion :is(.date, .share)"))
    == ["3 Feb 2018", "2 of 7 photos", "23 Dec 2018", "4 of 9 photos"]

  open_first_picture(tab)
  tab.click(css(".frame.dimmed[aria-label$='12:10:40']"))
  expect tab.texts(css(".reason")) == ["This wasn't taken “in the morning”."]
  tab.click(css(".frame.dimmed[aria-label$='11:59:39']"))
  expect tab.texts(css(".reason")) == ["This wasn't taken “with 2 in it”."]
}

test "pressing the afternoon again takes it back" {
  set_time_limit(120s)
  tab = open_and_press(["Search by this memory", "a snowman", "2 in it", "Afternoon"])
  expect last_lane(tab) == ["in the afternoon", "2 left"]
  for taken in ["3 Feb 2018, 12:10:40", "15 Dec 2018, 16:45:31"] {
    expect tab.count(css(".tile .picture[aria-label$='{taken}']")) == 1
  }

  expect tab.texts(css(".day-parts [aria-pressed=true]")) == ["Afternoon"]
  tab.click("Afternoon")
  expect last_lane(tab) == ["with 2 in it", "8 left"]
  expect tab.count(css(".day-parts [aria-pressed=true]")) == 0
}

test "several times are one memory, which is saved, set aside and brought back" {
  set_time_limit(120s)
  tab = open_and_press(["a tent", "Evening"])
  expect headline(tab) == "67 photos could be the one" and tally(tab) == "From 6 of 726 occasions"
  tab.click("Morning")
  expect last_lane(tab) == ["in the morning or evening", "101 left"]
  expect tab.texts(css(".offers-headcounts small"))
    == ["17 photos", "26 photos", "26 photos", "27 photos", "5 photos"]
  tab.reload()
  expect headline(tab) == "101 photos could be the one"
  tab.click("Start over")
  expect headline(tab) == "5,763 photos could be the one"
  tab.click("Undo")
  expect headline(tab) == "101 photos could be the one"
  tab.click("Afternoon")
  expect last_lane(tab) == ["in the morning, afternoon or evening", "200 left"]
}

test "the evening begins at five" {
  set_time_limit(120s)
  tab = open_and_press(["After the dog arrived", "a snowman", "Evening"])
  expect headline(tab) == "11 photos could be the one" and tally(tab) == "From 3 of 726 occasions"
  open_first_picture(tab)
  expect tab.texts(css(".taken")) == ["20 Dec 2020, 17:00:02"]
  tab.click(css(".frame.dimmed[aria-label$='16:48:00']"))
  expect tab.texts(css(".reason")) == ["This wasn't taken “in the evening”."]
}

test "two tabs add to the same time of day" with Roll = OddRoll {} {
  (first, second) = (open_tab("/"), open_tab("/"))
  first.click("Evening")
  second.click("Morning")
  expect last_lane(first) == ["in the morning or evening", "9 left"]
}
