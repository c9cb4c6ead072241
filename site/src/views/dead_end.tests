import test_tabs { css, open_tab, role }
import ../album { Roll }
import ./odd_roll { OddRoll, odd_photo }
import ./tab_steps {
  headline, his_photos, is_in_window, open_and_press, open_photo, open_with_his_memory, photos_on,
  press_each, tally,
}

with test_tabs

test "landmarks in the wrong order are named, and the season isn't blamed" {
  tab = open_and_press(["Winter", "Before the move", "After the dog arrived"])
  expect tab.texts(css(".contradiction p"))
    == ["No date in this library is both “before the move” and “after the dog arrived”."]
  expect tab.texts(css(".clashing .phrase")) == ["before the move", "after the dog arrived"]
  expect headline(tab) == "No photo fits all of that" and tab.count(css(".occasion")) == 0
}

test "letting go of a memory brings back as many photos as was promised" {
  (tab, count) = (open_with_his_memory(), his_photos().size)
  tab.click("Biscuit: not sure")
  expect tab.texts(css(".contradiction button"))
    == ["Let go of “before the dog arrived”", "Let go of “with Biscuit”"]
  expect tab.texts(css(".contradiction li span"))[1] == "leaves {count} photos"
  tab.click("Let go of “with Biscuit”")
  expect headline(tab) == "{count} photos could be the one" and tab.count(css(".dead-end")) == 0
}

test "possible dates with no photos aren't called a contradiction" {
  tab = open_with_his_memory()
  tab.type("Places", "Gull")
  tab.click(role(:option, "Gull Bay"))
  expect tab.texts(css(".dead-end h3")) == ["The dates are possible, but no photo fits"]
  expect tab.texts(css(".dead-end li span"))[1..3] == ["still leaves none", "still leaves none"]
}

test "a memory that leaves no date by itself is named alone" with Roll = OddRoll {} {
  tab = open_and_press(["Winter", "After the dog arrived"])
  expect tab.texts(css(".contradiction p"))
    == ["No date in this library is “after the dog arrived”."]
}

test "three memories are all named when any two could be right" with Roll = OddRoll {} {
  tab = open_tab("/")
  open_photo(tab, odd_photo(9))
  tab.click("Before this occasion")
  tab.click("Close")
  press_each(tab, ["Winter", "After the move"])
  named: List<Text> = ["before the prints of Jan–Nov 2016", "in winter", "after the move"]
  expect tab.texts(css(".contradiction p"))
    == ["No date in this library is “{named[0]}”, “{named[1]}” and “{named[2]}” all at once."]
  expect tab.texts(css(".clashing .phrase")) == named
  expect tab.texts(css(".contradiction button")) == named.map(phrase => "Let go of “{phrase}”")
}

test "separate contradictions are all named, each with its ways out" {
  tab = open_and_press(["Winter", "Around the move", "Before the dog arrived", "Biscuit: not sure"])

  sentences: List<Text> = [
    "No date in this library is both “before the dog arrived” and “with Biscuit”.",
    "No date in this library is both “in winter” and “around the move”.",
  ]

  expect tab.texts(css(".contradiction p")) == sentences
  expect tab.texts(css(".clashing .phrase"))
    == ["in winter", "around the move", "before the dog arrived", "with Biscuit"]
  expect tab.texts(css(".contradiction li span")) == List.filled(4, "another contradiction remains")

  tab.click("Let go of “with Biscuit”")
  expect tab.texts(css(".contradiction p")) == sentences[1..]
  expect tab.texts(css(".clashing .phrase")) == ["in winter", "around the move"]
  expect tab.texts(css(".contradiction li span")) == ["leaves 141 photos", "leaves 899 photos"]
  (phrase, count) = each(("in winter", 141), ("around the move", 899))
  tab.click("Let go of “{phrase}”")
  expect tab.count(css(".dead-end")) == 0 and headline(tab) == "{count} photos could be the one"
}

test "a way out warns of a contradiction that shares a memory with the one that's named" {
  tab = open_and_press(["Winter", "Before the move", "After the dog arrived", "Biscuit: not sure"])

  expect tab.texts(css(".contradiction p"))
    == ["No date in this library is both “before the move” and “with Biscuit”."]
  expect tab.texts(css(".contradiction li span"))
    == ["leaves 356 photos", "another contradiction remains"]
}

test "a way out that leaves dates but no photo isn't said to leave a contradiction"
    with Roll = OddRoll {} {
  tab = open_and_press(["Rose: not sure", "Dad: not sure", "Before the move"])
  expect tab.texts(css(".contradiction button"))
    == ["Let go of “with Dad”", "Let go of “before the move”"]
  expect tab.texts(css(".contradiction li span")) == ["leaves 1 photo", "still leaves none"]
}

test "a second contradiction is in sight with the first, in the viewer and behind it" {
  set_time_limit(120s)
  tab = open_and_press(["Winter", "Around the move", "Biscuit: not sure", "Turning points"])

  tab.resize(360, 640)
  open_photo(tab, photos_on("2019-04-06")[0])
  tab.click("Before this occasion")
  sentences = tab.texts(css("#viewer-clash p"))
  expect sentences.size == 2 and is_in_window(tab, css("#viewer-clash"), 640)
  tab.click("Close")
  expect tab.texts(css(".contradiction p")) == sentences
  expect is_in_window(tab, css(".contradiction"), 640)
}

// Where a memory can be given. Jog my memory isn't here, since its answers always leave a photo.
type Answering = questions | turning_points | viewer

test "wherever a contradiction is made, it's named where the searcher is looking"
    with Roll = OddRoll {} {
  set_time_limit(120s)
  (width, height) = each((1280, 560), (360, 640))
  (tab, answering) = (open_tab("/"), each(Answering.all))
  tab.resize(width, height)
  tab.click("Search by this memory")
  match answering {
    :questions => {
      if not tab.is_visible("Winter") { tab.click("What do you remember?") }
      tab.click("Biscuit: not sure")
      tab.press("escape")
    }
    :turning_points => {
      tab.click("Turning points")
      tab.click("Around 20 Aug 2016")
    }
    :viewer => {
      open_photo(tab, odd_photo(11))
      press_each(tab, ["What came before", "Around this occasion"])
    }
  }

  // A dialog covers the rest of the page.
  top_layer = if tab.count(css("dialog")) > 0 { "dialog" } else { "main" }
  sentence = css("{top_layer} p", showing: "No date in this library is both")
  expect tab.is_visible(sentence) and is_in_window(tab, sentence, height)
}

test "a snowman contradicts summer, until a tent would do as well" {
  tab = open_and_press(["Summer", "a snowman"])
  expect tab.texts(css(".contradiction p"))
    == ["No date in this library is both “in summer” and “with a snowman”."]
  expect tab.texts(css(".contradiction li span")) == ["leaves 165 photos", "leaves 1,910 photos"]
  tab.click("a tent")
  expect tab.count(css(".dead-end")) == 0 and headline(tab) == "200 photos could be the one"
  expect tally(tab) == "From 6 of 726 occasions"
}

test "the move is between the wedding flowers and the dog basket, so it contradicts them" {
  tab = open_and_press(["Around the move", "a dog basket", "wedding flowers"])

  // From January 2005, 14 June 2008 is 41.5 months on, and 6 April 2019 is 171.2.
  band = ".lane:last-child .band"
  expect tab.count(css(band)) == 2 and tab.count(css("{band}[width='0.3']")) == 2
  expect tab.attribute(css("{band}:first-child"), "x") == "41.5"
  expect tab.attribute(css("{band}:last-child"), "x") == "171.2"
  expect tab.texts(css(".clashing .phrase"))
    == ["around the move", "with a dog basket or wedding flowers"]
  expect tab.texts(css(".contradiction li span")) == ["leaves 49 photos", "leaves 141 photos"]
}

test "a time that no photo fits is offered as a way out" {
  tab = open_and_press(["pumpkins", "Morning"])
  expect tab.texts(css(".dead-end h3")) == ["The dates are possible, but no photo fits"]
  expect tab.texts(css(".dead-end li:last-child > *"))
    == ["Let go of “in the morning”", "leaves 72 photos"]
  tab.click("Let go of “in the morning”")
  expect headline(tab) == "72 photos could be the one"
}

test "a time contradicts a thing that was only ever seen at other hours" {
  tab = open_and_press(["wedding flowers", "Morning"])
  expect tab.texts(css(".contradiction p"))
    == ["No date in this library is both “with wedding flowers” and “in the morning”."]
  expect tab.texts(css(".contradiction li:last-child span")) == ["leaves 30 photos"]
}
