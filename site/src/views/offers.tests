import test_tabs { BrowserTab, css, open_tab }
import ../album { Roll }
import ./odd_roll { OddRoll }
import ./tab_steps {
  headline, is_in_window, lanes, open_and_press, open_first_picture, open_with_saved, press_each,
  tally,
}

with test_tabs

fn counts(tab: BrowserTab, question: PictureQuestion) -> List<Text> {
  tab.texts(css("aside .offers-{question.name} small"))
}

fn in_photos(numbers: [Int]) -> List<Text> { numbers.map(it => it.with_noun("photo", "photos")) }

test "the three questions offer their choices in order, and each thing has a picture" {
  tab = open_tab("/")
  expect tab.texts(css("section:has(> .offers) h2"))
    == ["What else can you see?", "How many are in it?", "Indoors or outdoors?"]
  expect tab.texts(css(".offer:has(.emblem) .name")) == [
    "a ball", "a picnic", "a kite", "a sandcastle", "a sled", "a snowman", "a tent", "pumpkins",
    "fireworks", "a birthday cake", "a Christmas tree", "a dog basket", "new-baby balloons",
    "cardboard boxes", "wedding flowers", "nothing special",
  ]

  expect tab.texts(css(".offers-headcounts .name")) == ["1", "2", "3", "4", "5+"]
  expect tab.texts(css(".offers-setting .name")) == ["indoors", "outdoors"]
}

test "an answer changes the other questions' counts, and not its own" {
  tab = open_and_press(["Search by this memory"])
  things = in_photos([0, 0, 0, 0, 50, 24, 0, 0, 17, 0, 25, 0, 0, 0, 0, 148])
  expect counts(tab, :things) == things and counts(tab, :setting) == in_photos([60, 204])
  expect counts(tab, :headcounts) == in_photos([67, 47, 52, 88, 10])

  tab.click("a snowman")
  expect headline(tab) == "24 photos could be the one"
  expect tally(tab) == "From 7 of 726 occasions, with 3 roughly dated prints"
  expect counts(tab, :things) == things and counts(tab, :headcounts) == in_photos([7, 8, 2, 6, 1])
  expect tab.texts(css(".offer[aria-pressed=true] .name")) == ["a snowman"]
}

test "two figures and a snowman leave eight photos, and the first is Dad's" {
  tab = open_and_press(["Search by this memory", "a snowman", "2 in it"])
  expect tab.texts(css(".lane .left"))
    == ["1,502 left", "867 left", "264 left", "24 left", "8 left"]
  expect tab.texts(css(".occasion .date")) == ["3 Feb 2018", "15 Dec 2018", "23 Dec 2018"]
  expect tab.texts(css(".share")) == ["3 of 7 photos", "1 of 9 photos", "4 of 9 photos"]
  expect tab.count(css(".occasion:last-child .tile")) == 2

  open_first_picture(tab)
  tab.click("Is this the one, Dad?")
  expect tab.texts(css(".taken")) == ["3 Feb 2018, 11:14:59"] and tab.is_visible("That's the one!")
  tab.click(css(".frame.dimmed[aria-label$='11:37:53']"))
  expect tab.texts(css(".reason")) == ["This wasn't taken “with a snowman” or “with 2 in it”."]
}

test "several choices are one memory, which is saved, set aside and brought back" {
  set_time_limit(120s)
  tab = open_and_press(["Search by this memory", "a snowman", "a sled", "3 in it", "2 in it"])
  expect tab.texts(css(".phrase"))[3..] == ["with a sled or a snowman", "with 2 or 3 in it"]
  expect tab.texts(css(".lane .left"))[3..] == ["74 left", "34 left"]
  expect counts(tab, :things)[4..6] == in_photos([24, 10])
  tab.reload()
  expect headline(tab) == "34 photos could be the one"
  tab.click("Start over")
  expect headline(tab) == "5,763 photos could be the one"
  tab.click("Undo")
  expect headline(tab) == "34 photos could be the one"
}

test "prints with a ball could be from winter, but none with a picnic could" {
  tab = open_and_press(["Winter", "a ball"])
  expect headline(tab) == "5 photos could be the one"
  expect tab.texts(css(".occasion :is(.date, h3)")) == ["About 2014", "Prints taken at Rose's farm"]
  open_first_picture(tab)
  for frame in 1..=5 {
    tab.click(css(".frames:nth-child({frame}) .frame"))
    expect tab.texts(css(".reason")) == ["This print fits if it's from Jan–Feb 2014 or Dec 2014."]
  }

  press_each(tab, ["Close", "a picnic", "a ball"])
  expect tab.texts(css(".contradiction p"))
    == ["No date in this library is both “in winter” and “with a picnic”."]
}

test "a dimmed choice can be pressed, and too few people is no contradiction" {
  set_time_limit(120s)
  tab = open_and_press(["Dad: not sure", "Maya: not sure", "Theo: not sure"])
  expect counts(tab, :headcounts) == in_photos([0, 0, 83, 570, 539])
  expect tab.texts(css(".offers-headcounts .leaves-none .name")) == ["1", "2"]
  tab.click("2 in it")
  expect tab.texts(css(".dead-end h3")) == ["The dates are possible, but no photo fits"]
  expect tab.texts(css(".dead-end li:last-child > *"))
    == ["Let go of “with 2 in it”", "leaves 1,192 photos"]
  press_each(tab, ["Start over", "Biscuit: not sure", "1 in it"])
  expect headline(tab) == "85 photos could be the one"
}

test "new-baby balloons keep the photos that a new baby did, even in an older notebook" {
  tab = if each(true, false) {
    open_and_press(["new-baby balloons"])
  } else {
    open_with_saved(`{"memories":[{"things":["cradle"]}],"landmarks":[],"collection":[]}`)
  }

  expect lanes(tab) == ["with new-baby balloons", "9 left"]
  expect tab.texts(css(".occasion h3"))
    == ["New baby at the Canal Street flat", "New baby at the Canal Street flat"]
  expect tab.count(css(".offer[aria-pressed=true] .emblem [data-thing=balloons] ellipse")) == 3
}

test "outdoors replaces indoors, and can be taken back" {
  tab = open_and_press(["Search by this memory", "indoors", "outdoors"])
  expect tab.texts(css(".phrase"))[3..] == ["outdoors"]
  expect headline(tab) == "204 photos could be the one"
  tab.click("outdoors")
  expect headline(tab) == "264 photos could be the one"
}

test "two tabs add to the same answer" with Roll = OddRoll {} {
  (first, second) = (open_tab("/"), open_tab("/"))
  first.click("a tent")
  second.click("a ball")
  first.click("a kite")
  expect second.texts(css(".phrase")) == ["with a ball, a kite or a tent"]
}

test "a first visit has a row of things in sight, and scrolls to the other questions" {
  set_time_limit(120s)
  tab = open_tab("/")
  tab.resize(1400, 900)
  for thing in ["a ball", "a picnic", "a kite", "a sandcastle"] {
    expect is_in_window(tab, thing, 900)
  }

  tab.scroll_by(css("aside .seasons"), 0.0, 5000.0)
  for answer in ["nothing special", "5+ in it", "outdoors", "Places"] {
    expect is_in_window(tab, answer, 900)
  }

  expect not tab.overflows_horizontally(css("aside"))
}
