import test_tabs { BrowserTab, css, open_tab }
import ../family/camera
import ../family/story
import ./tab_steps {
  days_of, headline, his_photos, is_winter, open_and_press, open_with_his_memory, tally,
}

with test_tabs

test "each lane counts what's left after it" {
  tab = open_with_his_memory()
  photos = camera.all_photos()
  counts = [
    photos.count(photo => days_of(photo).any(is_winter)),
    photos.count(photo => days_of(photo).any(day => is_winter(day) and day > story.moving_day)),
    his_photos().size,
  ]

  expect tab.texts(css(".lane .phrase"))
    == ["in winter", "after the move", "before the dog arrived"]
  expect tab.texts(css(".lane .left")) == counts.map(count => "{count.with_commas()} left")
}

test "a lane is drawn over the dates that its memory leaves" {
  tab = open_with_his_memory()
  tab.click("Forget in winter")
  tab.click("Forget before the dog arrived")

  // From January 2005, 20 August 2016 is 139.6 months on, and the end of 2026 is 264.
  expect tab.attribute(css(".track .band"), "x") == "139.6"
  expect tab.attribute(css(".track .band"), "width") == "124.4"
}

test "a lane shows its own memory's dates, whatever the others leave" {
  tab = open_with_his_memory()

  // The 22 years begin and end in winter, so they have parts of 23.
  expect tab.count(css(".lane:has([aria-label='Forget in winter']) .band")) == 23
  expect tab.attribute(css(".lane:has([aria-label='Forget after the move']) .band"), "x") == "139.6"
}

test "the bars count the likely photos of each month, over the three possible winters" {
  tab = open_with_his_memory()
  expect tab.count(css("g.possible .band")) == 3
  february = his_photos()
    .count(photo => not photo.is_print() and "{days_of(photo)[0]}".starts_with("2018-02"))
  expect tab.attribute(css("g.likely [x='157']"), "height") == "{february}"
  expect tab.count(css("g.likely [x='158']")) == 0 and tab.count(css("g.ruled-out [x='158']")) == 1
  expect tab.texts(css(".flag")) == ["the move", "the dog arrived"]
  expect tab.count(css("g.prints .band")) == 3
}

test "a year leads to its first occasion, and a new memory leads back to the start" {
  tab = open_with_his_memory()
  expect tab.is_disabled("Go to 2015")
  tab.click("Go to 2018")
  expect tab.texts(css(".occasion .date"))[0].ends_with("Jan 2018")
  tab.click("Maya: not sure")
  expect tab.texts(css(".occasion .date"))[0] == "About 2015–2017"
}

fn years_with(tab: BrowserTab, state: Str) -> List<Int> {
  List
    .filled_by(23, i => 2005 + i)
    .filter(year => tab.count(css("[aria-label='Go to {year}']{state}")) == 1)
}

fn go_to(tab: BrowserTab, year: Int) -> Text {
  tab.click("Go to {year}")
  tab.texts(css(".occasion .date"))[0]
}

test "a New Year's Eve counts for whichever years its likely photos are from" {
  set_time_limit(120s)
  tab = open_and_press(["fireworks"])
  expect years_with(tab, ":enabled") == List.filled_by(20, i => 2008 + i)
  expect go_to(tab, 2010) == "31 Dec 2010 – 1 Jan 2011"
  for year in [2025, 2026] {
    expect go_to(tab, year) == "31 Dec 2025 – 1 Jan 2026"
    expect years_with(tab, "[aria-current=true]") == [2025, 2026, 2027]
  }

  tab.click("1 in it")
  expect headline(tab) == "21 photos could be the one"
  expect years_with(tab, ":enabled")
    == [2008, 2009, 2011, 2012, 2014, 2015, 2017, 2018, 2019, 2022, 2023]
}

test "a print counts only for the year at the middle of its range" {
  set_time_limit(120s)
  tab = open_and_press(["Search by this memory"])
  expect years_with(tab, ":enabled") == [2016, 2017, 2018, 2019]
  expect go_to(tab, 2016) == "About 2015–2017"
  expect go_to(tab, 2019) == "31 Dec 2018 – 1 Jan 2019"
}

test "a landmark's flag stands where its lane begins, within its year" {
  set_time_limit(120s)
  tab = open_tab("/")
  tab.click("After the move")
  (pole, year) =
    (tab.bounding_box(css(".flag", text: "the move")).x, tab.bounding_box("Go to 2016"))
  expect (pole - tab.bounding_box(css(".track .band")).x).abs() < 1.0
  expect year.x < pole < year.x + year.width
}

test "the evening runs past midnight, and its lane is one band over every date" {
  tab = open_and_press(["fireworks", "Evening"])
  expect tab.texts(css(".lane .left")) == ["82 left", "82 left"]
  expect tally(tab) == "From 19 of 726 occasions"

  band = css(".lane:last-child .band")
  expect tab.count(band) == 1
  place = (tab.attribute(band, "x"), tab.attribute(band, "width"))
  tab.click("outdoors")
  expect place == (tab.attribute(band, "x"), tab.attribute(band, "width"))
}
