import test_tabs { BrowserTab, css, open_tab }
import ../album { Roll }
import ../rules/captions
import ./odd_roll { OddRoll, odd_photo }
import ./tab_steps {
  headline, open_and_press, open_first_picture, open_photo, open_with_his_memory, photos_on,
  press_each, sledding_at,
}

with test_tabs

test "a filtered occasion opens whole, with its bursts unfolded and the rest dimmed" {
  (tab, photos) = (open_with_his_memory(), photos_on("2016-12-18"))
  tab.click("Theo: not sure")
  without_theo = photos.filter(photo => not photo.people.has(:theo))
  open_photo(tab, photos[0])
  expect tab.count(css(".frame")) == photos.size
  expect tab.count(css(".frames")) == Set.of(photos.map(photo => photo.seed)).size
  expect tab.count(css(".dimmed")) == without_theo.size
  expect tab.texts(css(".reason")) == ["This fits everything you remember."]
  tab.click(css("#frame-{without_theo[0].id}"))
  expect tab.texts(css(".reason")) == ["This wasn't taken “with Theo”."]
}

test "the scene has the people and the thing of its record" {
  tab = open_with_his_memory()
  open_photo(tab, photos_on("2016-12-18")[0])
  for name in ["dad", "ana", "maya", "theo"] {
    expect tab.count(css(".stage [data-person={name}]")) == 1
  }

  expect tab.count(css(".stage [data-person]")) == 4
  expect tab.count(css(".stage [data-thing=sled]")) == 1
}

test "the arrow keys go through an occasion, and its neighbors are a click away" {
  set_time_limit(120s)
  (tab, photos) = (open_with_his_memory(), photos_on("2016-12-18"))
  open_photo(tab, photos[0])
  tab.press("right")
  expect tab.texts(css(".taken")) == [captions.photo_date(photos[1])]
  tab.click(css("#frame-{photos[3].id}"))
  tab.press("right")
  expect tab.texts(css(".taken")) == [captions.photo_date(photos[4])]
  tab.click("Collect")
  tab.press("left")
  expect tab.texts(css(".taken")) == [captions.photo_date(photos[3])]
  expect tab.texts(css(".neighbor small")) == ["17 Dec 2016", "24 Dec 2016"]
  tab.click("What came after")
  tab.click("Before this occasion")
  tab.press("escape")
  expect tab.texts(css(".phrase")).last() == "before 24 Dec 2016"
  expect tab.texts(css(".occasion .date")).last() == "18 Dec 2016"
}

// The dates of what came before and what came after. One that isn't offered is blank.
fn neighbor_dates(tab: BrowserTab) -> List<Text> {
  ["before", "after"].map(side => tab.texts(css("[aria-label='What came {side}'] small")).join(""))
}

test "what came before and after a print lies outside its range" {
  tab = open_tab("/")
  open_first_picture(tab)
  expect tab.texts(css(".taken")) == ["About 2005–2006"]
  expect neighbor_dates(tab) == ["", "5 Jan 2008"]
  tab.click("What came after")
  expect tab.texts(css(".neighbor b")) == ["What came after"]

  press_each(tab, ["Close", "Search by this memory"])
  open_first_picture(tab)
  expect tab.texts(css(".taken")) == ["About 2015–2017"]
  expect neighbor_dates(tab) == ["28 Dec 2014", "14 Jan 2018"]
}

test "prints aren't offered as what came before or after" {
  tab = open_tab("/")
  tab.click("Turning points")
  open_photo(tab, photos_on("2016-08-20")[0])
  expect neighbor_dates(tab)[0] == "20–23 Jul 2016"
  tab.click("Close")
  open_photo(tab, photos_on("2019-04-06")[0])
  expect neighbor_dates(tab)[1] == "21 Apr 2019"
}

test "a print says which parts of its range keep it in" {
  tab = open_with_his_memory()
  open_first_picture(tab)
  expect tab.texts(css(".reason"))
    == ["This print fits if it's from Dec 2016 – Feb 2017 or Dec 2017."]
}

test "each frame of a burst has its own verdict, naming all that's against it"
    with Roll = OddRoll {} {
  tab = open_and_press(["Maya: not sure", "Summer", "Theo: not sure"])
  open_photo(tab, odd_photo(4))
  expect tab.texts(css(".reason:not(.out)")) == ["This fits everything you remember."]
  expect tab.count(css(".burst .frame")) == 4
  expect tab.attribute(css(".frame:not(.dimmed)"), "id") == "frame-4"
  tab.click(css("#frame-2"))
  expect tab.texts(css(".reason.out")) == ["This wasn't taken “with Theo”."]
  tab.click(css("#frame-3"))
  expect tab.texts(css(".reason.out")) == ["This wasn't taken “with Maya” or “with Theo”."]
}

test "a print that fits each memory but not both has neither blamed" with Roll = OddRoll {} {
  tab = open_tab("/")
  tab.click("Winter")
  tab.click("Collect {captions.photo_label(odd_photo(9))}")
  tab.click("After the move")
  tab.click("Collected (1)")
  open_photo(tab, odd_photo(9))
  expect tab.texts(css(".reason.out"))
    == ["No one date in this print's range fits everything you remember."]
}

// How many times wider the picture is than its frame.
fn magnification(tab: BrowserTab) -> Text {
  (tab.bounding_box(css(".stage .scene")).width / tab.bounding_box(css(".stage")).width).to_fixed(1)
}

test "the zoom lasts through a stack, and no further" {
  set_time_limit(120s)
  tab = open_with_his_memory()
  open_photo(tab, sledding_at("17:05:25"))
  tab.click("Zoom in")
  tab.click(css("#frame-{sledding_at("17:05:27").id}"))
  expect magnification(tab) == "2.0"
  tab.click(css("#frame-{sledding_at("17:24:32").id}"))
  expect magnification(tab) == "1.0"
  tab.click("Zoom in")
  expect magnification(tab) == "2.0"
  tab.click("What came after")
  expect tab.has_text(css(".taken"), "24 Dec 2016") and magnification(tab) == "1.0"
}

type Way = filmstrip | arrow_key | neighbor | reopening

test "however another photo is reached, it's whole unless it's in the stack that's open"
    with Roll = OddRoll {} {
  set_time_limit(120s)
  (tab, way) = (open_tab("/"), each(Way.all))

  // Photos 1 to 4 are a burst, and 5 and 6 are the rest of their occasion.
  for from in 1..=5 {
    open_photo(tab, odd_photo(1))
    press_each(tab, [css("#frame-{from}"), "Zoom in"])
    match way {
      :filmstrip => tab.click(css("#frame-{from + 1}"))
      :arrow_key => tab.press_in("Collect", "right")
      :neighbor => tab.click("What came after")
      :reopening => {
        tab.click("Close")
        open_photo(tab, odd_photo(1))
      }
    }

    stays_in_stack = from < 4 and way is :filmstrip | :arrow_key
    expect magnification(tab) == if stays_in_stack { "2.0" } else { "1.0" }
    tab.click("Close")
  }
}

test "a print stays in at any time of day, and the viewer says what it would take" {
  set_time_limit(120s)
  tab = open_and_press(["Winter", "a ball", "Morning"])
  expect headline(tab) == "5 photos could be the one"
  open_first_picture(tab)
  expect tab.texts(css(".reason"))
    == ["This print fits if it's from Jan–Feb 2014 or Dec 2014, in the morning."]
}
