import json
import test_tabs { BrowserTab, css, open_tab, role }
import ../album { Roll }
import ../rules/notebook { Notebook }
import ../rules/photos { Thing }
import ./odd_roll { OddRoll }
import ./tab_steps {
  his_answers, his_photos, is_in_window, open_and_press, open_with_saved, press_each,
}

test "on a phone the questions are in a sheet, and nothing runs off the side" with test_tabs {
  set_time_limit(120s)
  tab = open_tab("/")
  tab.resize(360, 740)
  expect not tab.is_visible("Winter")
  tab.click("What do you remember?")
  press_each(tab, his_answers)
  tab.click("Show {his_photos().size} photos")
  expect not tab.is_visible("Winter") and not tab.overflows_horizontally(css("html"))
  expect is_in_window(tab, css(".occasion:first-child .tile:first-child"), 740)
}

test "asking why nothing fits shows why" with test_tabs {
  set_time_limit(120s)
  tab = open_tab("/")
  tab.resize(360, 740)
  press_each(tab, ["Search by this memory", "What do you remember?", "Biscuit: not sure"])

  tab.click("See why nothing fits")
  expect is_in_window(tab, css(".contradiction"), 740)
  expect not tab.bounding_box(css(".contradiction")).overlaps(tab.bounding_box(css(".opener")))

  tab.scroll_by(css(".contradiction"), 0.0, -2000.0)
  expect not is_in_window(tab, css(".contradiction"), 740)
  press_each(tab, ["What do you remember?", "See why nothing fits"])
  expect is_in_window(tab, css(".contradiction"), 740)
}

fn bottom_of(tab: BrowserTab, target: Str) -> F64 {
  box = tab.bounding_box(target)
  box.y + box.height
}

// Nothing shows of a question that's scrolled past the end of its box.
fn are_questions_above_button(tab: BrowserTab) -> Bool {
  last_question = bottom_of(tab, css(".answers section:last-of-type"))
  min(last_question, bottom_of(tab, css(".answers"))) <= tab.bounding_box(css(".done")).y
}

test "the sheet's button doesn't cover the last question" with test_tabs {
  set_time_limit(120s)
  tab = open_and_press(["Search by this memory", "Name the occasion of 18 Dec 2016"])
  tab.type("What does the family call it?", "the sledding")
  tab.click("Save landmark")
  tab.resize(390, 800)
  tab.click("What do you remember?")
  expect is_in_window(tab, "Show 264 photos", 800) and are_questions_above_button(tab)
  expect tab.is_focused("Winter")
}

test "on any phone, with any landmarks, the questions scroll to their end above the button"
    with test_tabs, Roll = OddRoll {} {
  set_time_limit(120s)
  var notebook = Notebook()
  for id in [1, 7, 9, 10, 11, 12][..each(0, 3, 6)] { notebook.name(id, "landmark {id}") }
  tab = open_with_saved(json.encode(notebook))
  for (width, height) in [(390, 800), (320, 568), (740, 360)] {
    tab.resize(width, height)
    tab.click("What do you remember?")
    expect is_in_window(tab, css(".done"), height) and are_questions_above_button(tab)

    tab.scroll_by(css(".answers .seasons"), 0.0, 5000.0)
    expect is_in_window(tab, css(".done"), height) and are_questions_above_button(tab)
    expect bottom_of(tab, css(".answers input")) <= bottom_of(tab, css(".answers"))
    expect not tab.overflows_horizontally(css(".answers"))
    tab.click(css(".done"))
  }

  // The list of places opens over the edge of the box that scrolls.
  tab.click("What do you remember?")
  tab.type("Places", "farm")
  tab.click(role(:option, "Rose's farm"))
  expect tab.texts(css(".done")) == ["Show 1 photo"]
}

test "the questions about the picture are in the sheet, and fit across it" with test_tabs {
  set_time_limit(120s)
  tab = open_tab("/")
  tab.resize(320, 568)
  press_each(tab, ["Search by this memory", "What do you remember?"])
  press_each(tab, ["a snowman", "2 in it", "outdoors"])
  expect not tab.overflows_horizontally(css(".answers"))
  tab.click("Show 8 photos")
  expect not tab.overflows_horizontally(css("html"))

  press_each(tab, ["What do you remember?", "Morning"])
  expect not tab.overflows_horizontally(css(".answers"))
  expect tab.texts(css(".done")) == ["Show 6 photos"]
}

test "an Undo message is clear of the button that opens the sheet, and of the sheet's own"
    with test_tabs, Roll = OddRoll {} {
  set_time_limit(120s)
  tab = open_and_press(["Winter", "Start over"])
  for (width, height) in [(390, 800), (320, 568), (800, 360)] {
    tab.resize(width, height)
    for button in [css(".opener"), css(".done")] {
      expect is_in_window(tab, "Undo", height)
      expect bottom_of(tab, css(".toasts")) <= tab.bounding_box(button).y
      tab.click(button)
    }
  }
}

test "a way out that lists many things fits across the window" with test_tabs, Roll = OddRoll {} {
  set_time_limit(120s)
  var notebook = Notebook()
  notebook.remember(:things(Thing.all[1..]))
  tab = open_with_saved(json.encode(notebook))
  for width in [320, 1400] {
    tab.resize(width, 800)
    expect tab.count(css(".dead-end button")) == 1 and not tab.overflows_horizontally(css("html"))
  }
}
