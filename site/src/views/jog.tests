import test_tabs { BrowserTab, css, open_blank_tab, open_tab, wait }
import ../album { Roll }
import ../rules/photos { Photo }
import ./odd_roll { OddRoll, odd_photos }
import ./tab_steps { headline, open_and_press, open_with_his_memory, press_each }

with test_tabs

fn jog_to_before_or_after(tab: BrowserTab) {
  tab.click("Jog my memory")
  for _ in 0..3 { tab.click("I can't say") }
}

test "an answer becomes a memory, and a skipped question doesn't" {
  set_time_limit(120s)
  tab = open_tab("/")
  jog_to_before_or_after(tab)
  expect tab.texts(css(".jog h3")) == ["the move"]
  tab.click("I can't say")
  expect tab.texts(css(".jog h3")) == ["the dog arrived"]
  tab.click("After this")
  date = tab.texts(css(".jog hgroup p"))[0]
  tab.click("Before this")
  count = tab.texts(css(".jog .link"))[0].split(' ').list()[2]
  tab.click(css(".jog .link"))
  expect tab.texts(css(".phrase")) == ["after the dog arrived", "before {date}"]
  expect headline(tab) == "{count} photos could be the one"
}

test "recognizing the occasion opens it, and changes no memory" {
  tab = open_with_his_memory()
  jog_to_before_or_after(tab)
  (title, notebook) = (tab.texts(css(".jog h3")), tab.stored(:local, "notebook"))
  tab.click("It was then!")
  expect tab.texts(css(".viewer h3")) == title and tab.count(css(".jog")) == 0
  expect tab.stored(:local, "notebook") == notebook
}

// The question, and then each choice's name and count.
fn shown(tab: BrowserTab) -> Text {
  tab.texts(css(".jog :is(h2, .name, .offer small)")).join("|")
}

fn answer(tab: BrowserTab, choice: Str) { tab.click(css(".jog [aria-label='{choice}']")) }

test "what's in the picture is asked first, with only the choices that leave photos" {
  tab = open_and_press(["Search by this memory", "Jog my memory"])
  expect shown(tab)
    == "What else can you see?|a sled|50 photos|a snowman|24 photos|fireworks|17 photos"
      + "|a Christmas tree|25 photos|nothing special|148 photos"
  for (choice, left, next) in [
    ("nothing special", 148, "How many are in it?"),
    ("1 in it", 36, "Indoors or outdoors?"),
    ("outdoors", 27, "Was it before or after this?"),
  ] {
    answer(tab, choice)
    expect tab.is_visible("Show the {left} photos left")
    expect tab.texts(css(".jog h2")) == [Text(next)] and tab.is_focused(css(".jog h2"))
  }

  expect tab.texts(css(".phrase"))[3..] == ["with nothing special", "with 1 in it", "outdoors"]
}

test "a question with one possible answer is skipped, and a passed one is asked next time" {
  tab = open_and_press(["Search by this memory", "Jog my memory"])
  answer(tab, "a snowman")
  tab.click("I can't say")
  expect shown(tab) == "Was it before or after this?"
  press_each(tab, ["Show the 24 photos left", "Jog my memory"])
  expect shown(tab) == "How many are in it?|1|7 photos|2|8 photos|3|2 photos|4|6 photos|5+|1 photo"
}

test "an occasion that was passed is asked about next time" {
  set_time_limit(120s)
  tab = open_and_press(["Jog my memory"])
  for _ in 0..5 {
    tab.click("I can't say")
    wait(1s)
  }

  expect tab.texts(css(".jog hgroup p")) == ["27 Sep 2014"]
  tab.click("Show the 5,763 photos left")
  jog_to_before_or_after(tab)
  expect tab.texts(css(".jog h3")) == ["the move"]
}

test "a question that was answered beside the page isn't asked again" {
  tab = open_and_press(["Search by this memory", "1 in it", "2 in it", "Jog my memory"])
  tab.click("I can't say")
  expect tab.texts(css(".jog h2")) == ["Indoors or outdoors?"]
}

test "a double click on a side answers once, and a press a second later answers again" {
  set_time_limit(120s)
  tab = open_tab("/")
  jog_to_before_or_after(tab)
  tab.double_click("Before this")
  expect tab.texts(css(".phrase")) == ["before the move"]
  expect headline(tab) == "2,509 photos could be the one"
  expect tab.texts(css(".jog hgroup p")) == ["9 May 2011"]
  wait(1s)
  tab.click("Before this")
  expect headline(tab) == "959 photos could be the one"
}

test "a double click passes just one question" {
  set_time_limit(120s)
  tab = open_tab("/")
  jog_to_before_or_after(tab)
  wait(1s)
  tab.double_click("I can't say")
  expect tab.texts(css(".jog h3")) == ["the dog arrived"]
  expect headline(tab) == "5,763 photos could be the one"
}

fn open_after_passing(questions: Int, browser: Str) -> BrowserTab {
  tab = open_blank_tab(browser: browser)
  tab.add_touch_screen()
  tab.visit("/")
  tab.click("Jog my memory")
  for _ in 0..questions { tab.click("I can't say") }
  wait(1s)
  tab
}

// Both taps land on the same spot, whatever has come there in between.
fn double_tap(tab: BrowserTab, target: Str) {
  button = tab.bounding_box(target)
  (x, y) = (button.x + button.width / 2.0, button.y + button.height / 2.0)
  for _ in 0..2 {
    dialog = tab.bounding_box(css("dialog"))
    tab.finger_down(css("dialog"), x - dialog.x, y - dialog.y)
    tab.finger_up()
  }
}

// What's remembered, and the question or the photo that's showing.
fn progress(tab: BrowserTab) -> List<Text> {
  tab.texts(css(".phrase, dialog :is(h2, h3, hgroup p)"))
}

// With a ball in one photo, there's cause to ask every question.
fn roll_with_a_ball() -> List<Photo> {
  odd_photos().map(photo => Photo { ..photo, thing: if photo.id == 5 { :ball } else { :snapshot } })
}

test "on any answer to any question, a double click or tap does what one press does"
    with Roll = OddRoll { roll: roll_with_a_ball() } {
  set_time_limit(120s)
  passed = each(0..4)
  (once, twice) = (open_after_passing(passed, "once"), open_after_passing(passed, "twice"))
  answer = css(".jog button:not(.link)", text: each(once.texts(css(".jog button:not(.link)"))))
  before = progress(once)
  once.click(answer)
  if each(true, false) { twice.double_click(answer) } else { double_tap(twice, answer) }
  expect progress(once) != before and progress(twice) == progress(once)
}

test "the keyboard stays on its answer until the questions run out" with Roll = OddRoll {} {
  tab = open_tab("/")
  tab.click("Jog my memory")
  for _ in 0..2 { tab.click("I can't say") }
  button = each("Before this", "After this", "I can't say")
  tab.focus(button)
  while tab.is_visible(button) {
    expect tab.is_focused(button)
    tab.press("enter")
  }

  expect tab.is_focused(css(".jog h2", text: "That's as far as questions go"))
}
