import test_tabs { BrowserTab, css, open_tab }
import ../album { Roll }
import ../rules/library { Library }
import ../rules/photos { Photo }
import ../rules/samples { Steps, roll_of }
import ./odd_roll { OddRoll, odd_photo, odd_photos, story_days }
import ./tab_steps {
  download, his_photos, is_in_window, lines_for, open_and_press, open_with_his_memory, photos_on,
  press_each,
}

with test_tabs

test "the occasions are shown oldest first, a page at a time" {
  tab = open_tab("/")
  expect tab.texts(css(".occasion .date"))[..2] == ["About 2005–2006", "About Jun–Aug 2006"]
  expect tab.is_visible("Occasions 1–15 of 726") and tab.is_disabled("Earlier")
  tab.click("Later")
  expect tab.is_visible("Occasions 16–30 of 726") and tab.count(css(".occasion")) == 15
  tab.click("Earlier")
  expect tab.is_visible("Occasions 1–15 of 726")
}

test "the last page can be short, and Earlier goes back a whole page from a year" {
  set_time_limit(120s)
  tab = open_and_press(["Search by this memory", "Later", "Later"])
  expect tab.is_visible("Occasions 31–32 of 32") and tab.is_disabled("Later")
  tab.click("Go to 2018")
  expect tab.is_visible("Occasions 20–32 of 32")
  tab.click("Earlier")
  expect tab.is_visible("Occasions 5–19 of 32")
}

test "the pages between them show every likely photo, in a stack or by itself" {
  set_time_limit(120s)
  tab = open_with_his_memory()
  var shown = 0
  loop {
    stacks = tab.texts(css(".stacked .tag")).filter_map(size => size.to_int())
    shown += stacks.sum() + tab.count(css(".tile:not(.stacked)"))
    if tab.is_disabled("Later") { break }
    tab.click("Later")
  }

  expect shown == his_photos().size
}

test "a filter hides some of an occasion's photos, and leaves its date, title and size" {
  (tab, photos) = (open_with_his_memory(), photos_on("2016-12-18"))
  lines = css(".occasion:has([aria-label='Name the occasion of 18 Dec 2016']) :is(p, h3)")
  heading: List<Text> = ["18 Dec 2016", "Sledding in the Alder Road garden"]
  expect tab.texts(lines) == heading + ["{photos.size} photos"]
  tab.click("Theo: not sure")
  with_theo = photos.count(photo => photo.people.has(:theo))
  expect tab.texts(lines) == heading + ["{with_theo} of {photos.size} photos"]
}

test "a new memory brings the count back into view" {
  set_time_limit(120s)
  tab = open_tab("/")
  tab.click("Later")
  expect tab.bounding_box(css("#headline")).y < 0.0
  tab.click("Winter")
  expect tab.bounding_box(css("#headline")).y >= 0.0
}

test "each button that leads to the photos brings one into view" with Roll = OddRoll {} {
  set_time_limit(120s)
  ways: List<List<Text>> = [
    ["Go to 2018"],
    ["Jog my memory", "Show the 1 photo left"],
    ["What do you remember?", "Show 1 photo"],
  ]

  tab = open_tab("/")
  tab.resize(360, 640)
  tab.click("Search by this memory")
  press_each(tab, each(ways))
  expect is_in_window(tab, css(".tile"), 640)
}

// The ids of the photos that have a tile.
fn on_top(tab: BrowserTab) -> List<Int> {
  odd_photos()
    .filter(photo => tab.is_visible("Open {captions.photo_label(photo)}"))
    .map(photo => photo.id)
}

test "a partly hidden stack keeps its size, under its first frame that fits"
    with Roll = OddRoll {} {
  tab = open_tab("/")
  expect on_top(tab) == [1, 5, 6, 7, 9, 10, 11, 12]
  tab.click("Maya: not sure")
  expect on_top(tab) == [2, 6, 8] and tab.count(css(".tile")) == 3
  expect tab.texts(css(".stacked .tag")) == ["4", "2"]
  expect tab.texts(css(".share")) == ["3 of 6 photos", "1 of 2 photos"]
  tab.click("Maya: in the picture")
  expect on_top(tab) == [1, 5, 7, 9, 10, 11, 12]
  tab.click("Maya: not in it")
  tab.click("Winter")
  expect on_top(tab) == [8, 9, 11] and tab.texts(css(".stacked .tag")) == ["2"]
}

test "a partly hidden stack gives the collection only frames that fit" with Roll = OddRoll {} {
  tab = open_tab("/")
  tab.click("Maya: not sure")
  tab.click("Collect {captions.photo_label(odd_photo(8))}")
  tab.click("Collect the likely photos of 1 Jul 2015")
  tab.click("Collected (4)")
  expect tab.texts(css(".collection small"))
    == [2, 6, 8].map(id => captions.photo_date(odd_photo(id)))
  expect download(tab) == lines_for([2, 4, 6, 8].map(odd_photo))
}

fn whole_roll(steps: Steps) -> List<Photo> { roll_of(steps) + story_days(steps.size + 1) }

test "in any roll, each stack with a photo that fits has a tile" (steps: Steps)
    with Roll = OddRoll { roll: whole_roll(steps) } {
  set_time_limit(120s)
  tab = open_tab("/")
  for (button, is_there) in [("Maya: not sure", true), ("Maya: in the picture", false)] {
    tab.click(button)
    var rows = 0
    for occasion in Library(whole_roll(steps)).occasions {
      sizes = occasion.stacks
        .filter(stack => stack.any(photo => photo.people.has(:maya) == is_there))
        .map(stack => stack.size)
      if sizes.is_empty() { continue }
      rows += 1
      expect tab.count(css(".occasion:nth-child({rows}) .tile")) == sizes.size
      expect tab.texts(css(".occasion:nth-child({rows}) .stacked .tag"))
        == sizes.filter(size => size > 1).map(size => "{size}")
    }

    expect tab.count(css(".occasion")) == rows
  }
}
