// The question "What time of day?", in recall.stet.
import test_tabs { BrowserTab, css, open_tab }
import ../album { Roll }
import ../family/camera
import ../rules/captions
import ../rules/day_parts { DayPart }
import ../rules/library { Library }
import ../rules/search { Search }
import ./odd_roll { OddRoll }
import ./tab_steps { headline, open_and_press, open_first_picture, tally }

with test_tabs

fn last_lane(tab: BrowserTab) -> List<Text> {
  tab.texts(css(".lane:last-child :is(.phrase, .left)"))
}

test "the question follows indoors or outdoors, and has three buttons with no counts" {
  tab = open_tab("/")
  expect tab.texts(css("aside h2"))[5..]
    == ["Indoors or outdoors?", "What time of day?", "Where might it be?"]
  expect tab.texts(css(".day-parts button")) == ["Morning", "Afternoon", "Evening"]
}

test "the morning ends at noon, and is named when it rules a photo out" {
  set_time_limit(120s)
  tab = open_and_press(["Search by this memory", "a snowman", "2 in it", "Morning"])
  expect last_lane(tab) == ["in the morning", "6 left"]
  expect tab.texts(css(".occasion :is(.date, .share)"))
    == ["3 Feb 2018", "2 of 7 photos", "23 Dec 2018", "4 of 9 photos"]

  open_first_picture(tab)
  tab.click(css(".frame.dimmed[aria-label$='12:10:40']"))
  expect tab.texts(css(".reason")) == ["This wasn't taken “in the morning”."]
  tab.click(css(".frame.dimmed[aria-label$='11:59:39']"))
  expect tab.texts(css(".reason")) == ["This wasn't taken “with 2 in it”."]
}

test "pressing the afternoon again takes it back" {
  set_time_limit(120s)
  tab = open_and_press(["Search by this memory", "a snowman", "2 in it", "Afternoon"])
  expect last_lane(tab) == ["in the afternoon", "2 left"]
  for taken in ["3 Feb 2018, 12:10:40", "15 Dec 2018, 16:45:31"] {
    expect tab.count(css(".tile .picture[aria-label$='{taken}']")) == 1
  }

  expect tab.texts(css(".day-parts [aria-pressed=true]")) == ["Afternoon"]
  tab.click("Afternoon")
  expect last_lane(tab) == ["with 2 in it", "8 left"]
  expect tab.count(css(".day-parts [aria-pressed=true]")) == 0
}

test "several times are one memory, which is saved, set aside and brought back" {
  set_time_limit(120s)
  tab = open_and_press(["a tent", "Evening"])
  expect headline(tab) == "67 photos could be the one" and tally(tab) == "From 6 of 726 occasions"
  tab.click("Morning")
  expect last_lane(tab) == ["in the morning or evening", "101 left"]
  expect tab.texts(css(".offers-headcounts small"))
    == ["17 photos", "26 photos", "26 photos", "27 photos", "5 photos"]
  tab.reload()
  expect headline(tab) == "101 photos could be the one"
  tab.click("Start over")
  expect headline(tab) == "5,763 photos could be the one"
  tab.click("Undo")
  expect headline(tab) == "101 photos could be the one"
  tab.click("Afternoon")
  expect last_lane(tab) == ["in the morning, afternoon or evening", "200 left"]
}

test "the evening begins at five" {
  set_time_limit(120s)
  tab = open_and_press(["After the dog arrived", "a snowman", "Evening"])
  expect headline(tab) == "11 photos could be the one" and tally(tab) == "From 3 of 726 occasions"
  open_first_picture(tab)
  expect tab.texts(css(".taken")) == ["20 Dec 2020, 17:00:02"]
  tab.click(css(".frame.dimmed[aria-label$='16:48:00']"))
  expect tab.texts(css(".reason")) == ["This wasn't taken “in the evening”."]
}

test "the evening runs past midnight, and its lane is one band over every date" {
  tab = open_and_press(["fireworks", "Evening"])
  expect tab.texts(css(".lane .left")) == ["82 left", "82 left"]
  expect tally(tab) == "From 19 of 726 occasions"

  band = css(".lane:last-child .band")
  expect tab.count(band) == 1
  place = (tab.attribute(band, "x"), tab.attribute(band, "width"))
  tab.click("outdoors")
  expect place == (tab.attribute(band, "x"), tab.attribute(band, "width"))
}

test "a time that no photo fits is offered as a way out" {
  tab = open_and_press(["pumpkins", "Morning"])
  expect tab.texts(css(".dead-end h3")) == ["The dates are possible, but no photo fits"]
  expect tab.texts(css(".dead-end li:last-child > *"))
    == ["Let go of “in the morning”", "leaves 72 photos"]
  tab.click("Let go of “in the morning”")
  expect headline(tab) == "72 photos could be the one"
}

table is_during(part: DayPart, clock: Str) -> Bool {
  :morning   | _ => "05:00:00" <= clock <= "11:59:59"
  :afternoon | _ => "12:00:00" <= clock <= "16:59:59"
  :evening   | _ => clock >= "17:00:00" or clock <= "04:59:59"
}

test "each of the family's photos goes by the time that the viewer shows, if it shows one" {
  (library, part) = (Library(camera.all_photos()), each(DayPart.all))
  search = Search(library, [:day_parts([part])])
  for photo in library.photos {
    (_, clock) = captions.photo_date(photo).cut_text(", ")
    expect search.keeps(photo) == if clock is some(shown) { is_during(part, shown) } else { true }
  }
}

test "a print stays in at any time of day, and the viewer says what it would take" {
  set_time_limit(120s)
  tab = open_and_press(["Winter", "a ball", "Morning"])
  expect headline(tab) == "5 photos could be the one"
  open_first_picture(tab)
  expect tab.texts(css(".reason"))
    == ["This print fits if it's from Jan–Feb 2014 or Dec 2014, in the morning."]
}

test "a time contradicts a thing that was only ever seen at other hours" {
  tab = open_and_press(["wedding flowers", "Morning"])
  expect tab.texts(css(".contradiction p"))
    == ["No date in this library is both “with wedding flowers” and “in the morning”."]
  expect tab.texts(css(".contradiction li:last-child span")) == ["leaves 30 photos"]
}

test "two tabs add to the same time of day" with Roll = OddRoll {} {
  (first, second) = (open_tab("/"), open_tab("/"))
  first.click("Evening")
  second.click("Morning")
  expect last_lane(first) == ["in the morning or evening", "9 left"]
}
