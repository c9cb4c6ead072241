import json
import test_tabs { BrowserTab, css, open_tab }
import ../album { Roll }
import ../rules/memories { Memory }
import ./odd_roll { OddRoll }
import ./tab_steps {
  headline, his_photos, open_and_press, open_first_picture, open_photo, photos_on, press_each,
}

with test_tabs

test "the father finds his picture" {
  set_time_limit(120s)
  (tab, photos) = (open_tab("/"), photos_on("2018-02-03"))
  expect tab.is_visible("“It was in winter, after the move and before the dog arrived.”")
  tab.click("Search by this memory")
  expect headline(tab) == "{his_photos().size} photos could be the one"
  tab.click("Go to 2018")
  open_photo(tab, photos.first_where(photo => photo.seed != photos[0].seed) else panic("too few"))
  tab.click("Is this the one, Dad?")
  expect tab.texts(css(".reply")) == ["So close. It's another photo from this occasion."]
  tab.click(css("#frame-{photos[0].id}"))
  tab.click("Is this the one, Dad?")
  expect tab.texts(css(".reply")) == ["That's the one!"]
  tab.reload()
  expect tab.is_visible("Maya and Theo in the Alder Road garden, on 3 Feb 2018.")
}

test "README.md's example runs as shown" {
  set_time_limit(120s)
  tab = open_tab("/")
  for (button, left) in [
    ("Winter", "1,502"),
    ("After the move", "867"),
    ("Before the dog arrived", "264"),
    ("a snowman", "24"),
    ("2 in it", "8"),
  ] {
    tab.click(button)
    expect headline(tab) == "{left} photos could be the one"
  }

  open_first_picture(tab)
  tab.click("Is this the one, Dad?")
  expect tab.texts(css(".taken")) == ["3 Feb 2018, 11:14:59"] and tab.is_visible("That's the one!")
}

test "his reply is for one photo, and he can be asked again about the next" {
  tab = open_and_press(["Search by this memory"])
  open_first_picture(tab)
  expect tab.texts(css(".taken")) == ["About 2015–2017"]
  tab.click("Is this the one, Dad?")
  expect tab.texts(css(".reply")) == ["No, it's from some other occasion."]
  tab.click("What came after")
  expect tab.texts(css(".taken")) == ["14 Jan 2018, 11:43:28"]
  expect tab.count(css(".reply")) == 0 and tab.is_visible("Is this the one, Dad?")
}

test "a hunt stays put away until another is asked for, whose clues replace the memories" {
  tab = open_tab("/")
  tab.click("Around the move")
  tab.click("Put this memory away")
  tab.reload()
  expect tab.count(css(".hunt")) == 0
  tab.click("Chase a memory")
  tab.click("Search by this memory")
  expect tab.texts(css(".hunt p")) == ["“It was {listed(tab.texts(css(".phrase")))}.”"]
}

const first_memory = "“It was in winter, after the move and before the dog arrived.”"
const way_back = "Back to Dad's first memory"

test "Dad's first memory can be got back, and searched by again after a stray answer" {
  tab = open_and_press(["Summer", "Try another memory"])
  tab.reload()
  tab.click(way_back)
  expect tab.is_visible(first_memory) and tab.texts(css(".phrase")) == ["in summer"]

  tab.click("Search by this memory")
  expect headline(tab) == "264 photos could be the one"
  expect not tab.is_visible("Search by this memory")
  press_each(tab, ["Biscuit: not sure", "Search by this memory"])
  expect headline(tab) == "264 photos could be the one"
}

fn show_hunt(tab: BrowserTab, hunt: Hunt?) {
  tab.store(:local, "hunt", "\{\"hunt\":{json.encode(hunt)}}")
}

test "every other hunt, found or not, and no hunt at all, has a way back to the first"
    with Roll = OddRoll {} {
  tab = open_and_press(["Summer", "Collect the likely photos of 1 Jul 2015"])
  notebook = tab.stored(:local, "notebook")
  clues: List<Memory> = [:seasons([:winter]), :landmark(10, :after), :landmark(12, :before)]
  first = Hunt { photo: 11, clues, is_found: each(false, true) }
  show_hunt(tab, first)
  expect tab.is_visible("Found it") == first.is_found and not tab.is_visible(way_back)

  others: List<Hunt?> = [none, Hunt { ..first, photo: 8 }, Hunt { ..first, clues: clues[..2] }]
  show_hunt(tab, each(others))
  tab.click(way_back)
  expect tab.is_visible(first_memory) and not tab.is_visible(way_back)
  expect tab.stored(:local, "notebook") == notebook
}

test "a search by the clues is offered unless they're just what's remembered"
    with Roll = OddRoll {} {
  tab = open_tab("/")
  buttons: List<Text> = ["Before the dog arrived", "Winter", "After the move"]
  clues = buttons.filter(_ => each(false, true))
  press_each(tab, clues)
  extra = each("", "Dad: not sure", "Biscuit: not sure")
  if extra != "" { tab.click(extra) }

  has_all = clues.size == 3
  expect tab.has_text(css(".hunt"), "Add what you can make out") == has_all
  expect tab.is_visible(css(".primary", text: "Search by this memory")) == not has_all
  expect tab.is_visible(css(".link", text: "Search by this memory")) == (has_all and extra != "")
}
