import json
import random
import test_tabs { BrowserTab, css, open_tab, wait }
import ../album { Roll }
import ../rules/captions
import ../rules/notebook { Notebook }
import ./odd_roll { OddRoll, odd_photo }
import ./tab_steps {
  download, lines_for, open_and_press, open_photo, open_with_his_memory, open_with_saved, photos_on,
  press_each, saved_notebook, sledding_at,
}

with test_tabs

test "a collected photo outlasts a reload, and a memory that rules it out" {
  (tab, photo) = (open_with_his_memory(), photos_on("2016-12-18")[0])
  tab.click("Collect {captions.photo_label(photo)}")
  tab.reload()
  tab.click("Collected (1)")
  expect not tab.is_visible("Doesn't fit your memories")
  tab.click("Before the move")
  expect tab.is_visible("Doesn't fit your memories")
  tab.click("Download the list")
  expect tab.downloads()[0].text()
    == "Photo {photo.id}: Dad, Ana, Maya and Theo in the Alder Road garden, 18 Dec 2016, 16:36:35\n"
}

test "collecting an occasion takes its likely photos, each of them once" {
  tab = open_with_his_memory()
  tab.click("Theo: not sure")
  likely = photos_on("2016-12-18").filter(photo => photo.people.has(:theo))
  tab.click("Collect {captions.photo_label(likely[1])}")
  tab.click("Collect the likely photos of 18 Dec 2016")
  tab.click("Collected ({likely.size})")
  expect download(tab) == lines_for(likely)
}

test "an occasion's button puts back only its likely photos" {
  set_time_limit(120s)
  button = "Collect the likely photos of 18 Dec 2016"
  tab = open_and_press(["Search by this memory", button, "Theo: not sure"])
  expect tab.texts(button) == ["Collected"]
  tab.click(button)
  expect messages(tab) == ["Put back 4 photos."] and tab.texts(button) == ["Collect 4"]
  expect tab.is_visible("Collected (11)")
  tab.click("Undo")
  expect tab.is_visible("Collected (15)")
}

test "putting everything back can be undone, without losing what was collected since" {
  set_time_limit(120s)
  (tab, photos) = (open_with_his_memory(), photos_on("2016-12-18"))
  tab.click("Collect {captions.photo_label(photos[0])}")
  tab.click("Collected (1)")
  tab.click("Put them all back")
  expect tab.has_text(css(".empty"), "Press the heart")
  tab.click("Likely photos")
  tab.click("Collect {captions.photo_label(photos[1])}")
  tab.click("Undo")
  expect tab.is_visible("Collected (2)")
}

test "a heart collects or puts back only its own photo" with Roll = OddRoll {} {
  tab = open_tab("/")
  for id in [11, 1, 6, 5, 6] { tab.click("Collect {captions.photo_label(odd_photo(id))}") }
  open_photo(tab, odd_photo(7))
  tab.click("Collect")
  tab.click("Close")
  tab.click("Collected (4)")
  expect download(tab) == lines_for([1, 5, 7, 11].map(odd_photo))
}

test "the collection is in date order, with a print at the middle of its range" {
  tab = open_with_his_memory()
  tab.click("Collect {captions.photo_label(photos_on("2016-12-18")[0])}")
  tab.click(first_heart_of_row(1))
  tab.click("Collected (2)")
  expect tab.texts(css(".collection small")) == ["About 2015–2017", "18 Dec 2016, 16:36:35"]
}

test "a stack's heart shows a frame that was collected in the viewer, and puts it back" {
  (tab, top, third) = (open_tab("/"), sledding_at("17:05:25"), sledding_at("17:05:29"))
  tab.click("Search by this memory")
  open_photo(tab, top)
  press_each(tab, [css("#frame-{third.id}"), "Collect", "Close"])
  lit_heart = css(".heart[aria-pressed=true]")
  expect tab.texts(lit_heart) == ["1"]
  expect tab.texts(css(".tile:has([aria-pressed=true]) .tag")) == ["7"]

  tab.click(lit_heart)
  expect tab.is_visible("Collected (0)") and tab.count(lit_heart) == 0
  tab.click("Undo")
  expect tab.is_visible("Collected (1)")
  open_photo(tab, top)
  expect tab.attribute(css(".frame:has(.collected)"), "id") == "frame-{third.id}"
}

fn open_with_collected(ids: [Int], has_maya: Bool) -> BrowserTab {
  var notebook = Notebook()
  notebook.collect(ids)
  notebook.remember(:person(:maya, has_maya))
  open_with_saved(json.encode(notebook))
}

fn each_part_of_burst() -> List<Int> { [1, 2, 3, 4].filter(_ => each(false, true)) }

test "a stack's heart stands for whichever frames are collected, even hidden ones"
    with Roll = OddRoll {} {
  frames = each_part_of_burst()
  (has_maya, top) = each((false, 1), (true, 2))
  elsewhere: List<Int> = [5, 8]
  tab = open_with_collected(frames + elsewhere, has_maya)
  heart = "Collect {captions.photo_label(odd_photo(top))}"
  expect tab.attribute(heart, "aria-pressed") == "{not frames.is_empty()}"
  expect tab.texts(heart) == [if frames.is_empty() { "" } else { "{frames.size}" }]

  tab.click(heart)
  if frames.is_empty() {
    expect saved_notebook(tab).collection == Set.of(elsewhere + [top])
  } else {
    expect saved_notebook(tab).collection == Set.of(elsewhere)
    tab.click("Undo")
    expect saved_notebook(tab).collection == Set.of(elsewhere + frames)
  }
}

// A card of one photo has no badge.
fn card_sizes(tab: BrowserTab) -> List<Text> {
  List.filled_by(tab.count(css(".collection figure")), i => {
    tab.texts(css(".collection figure:nth-child({i + 1}) .stacked .tag")).first() else "1"
  })
}

test "an occasion's seven tiles are collected as seven cards" {
  tab = open_tab("/")
  tab.click("Search by this memory")
  tab.click("Collect the likely photos of 18 Dec 2016")
  tab.click("Collected (15)")
  expect card_sizes(tab) == ["1", "1", "7", "1", "3", "1", "1"]
  expect download(tab).lines().size == 15

  tab.click(css(".collection figure:nth-child(3) .heart"))
  expect tab.is_visible("Collected (8)") and card_sizes(tab) == ["1", "1", "1", "3", "1", "1"]
}

test "a card has its earliest frame on top, and fits if any frame does" with Roll = OddRoll {} {
  frames = each_part_of_burst()
  earliest = frames.first() else return
  tab = open_with_collected(frames.reversed(), true)
  tab.click("Collected ({frames.size})")
  expect card_sizes(tab) == ["{frames.size}"]
  expect tab.texts(css(".collection small")) == [captions.photo_date(odd_photo(earliest))]
  expect tab.is_visible("Doesn't fit your memories") == not (frames.has(2) or frames.has(4))

  tab.click("Collect {captions.photo_label(odd_photo(earliest))}")
  expect tab.is_visible("Collected (0)")
  tab.click("Undo")
  expect saved_notebook(tab).collection == Set.of(frames)
}

fn messages(tab: BrowserTab) -> List<Text> { tab.texts(css(".toast > span")) }

fn first_heart_of_row(row: Int) -> Text {
  css(".occasion:nth-child({row}) .tile:first-child .heart")
}

test "seven cards put back in a row share one message, and one Undo" {
  set_time_limit(120s)
  tab = open_tab("/")
  tab.resize(390, 800)
  for row in 1..=10 { tab.click(first_heart_of_row(row)) }
  tab.click("Collected (10)")
  first_heart = css(".collection figure:first-child .heart")
  for _ in 0..7 {
    wait(2s)
    tab.click(first_heart)
  }

  wait(8s)
  expect messages(tab) == ["Put back 7 photos."] and tab.is_visible("Collected (3)")
  press_each(tab, ["Likely photos", first_heart_of_row(11), "Undo"])

  tab.click("Collected (11)")
  tab.click(first_heart)
  expect messages(tab) == ["Put back 1 photo."]
}

// There are few hearts, and the occasion's covers the others, so a photo is often put back twice.
type Weeding = heart(photo: Int) | whole_occasion | pause | undo | dismiss

test "one message stands for just the photos put back since it came" with Roll = OddRoll {} {
  set_time_limit(120s)
  steps: List<Weeding> = [
    :heart(1), :heart(5), :heart(6), :whole_occasion, :pause, :pause, :undo, :dismiss,
  ]
  tab = open_with_collected([1, 2, 3, 4, 5, 6], false)
  tab.click("Forget without Maya")
  var rng = random.new(each(0..4)), put_back = Set<Int>(), seconds_left = 0
  for _ in 0..60 {
    before = saved_notebook(tab).collection
    match steps[rng.below(steps.size)] {
      :heart(id) => tab.click("Collect {captions.photo_label(odd_photo(id))}")
      :whole_occasion => tab.click("Collect the likely photos of 1 Jul 2015")
      :pause => {
        wait(4s)
        seconds_left -= 4
      }
      :undo if seconds_left > 0 => {
        tab.click("Undo")
        expect saved_notebook(tab).collection == Set.of(before.keys() + put_back.keys())
        seconds_left = 0
      }
      :dismiss if seconds_left > 0 => {
        tab.click("Dismiss")
        seconds_left = 0
      }
      else => continue
    }

    if seconds_left <= 0 { put_back.clear() }
    for id in before {
      if saved_notebook(tab).collection.has(id) { continue }
      put_back.add(id)
      seconds_left = 10
    }

    message = "Put back {put_back.size.with_noun("photo", "photos")}."
    expect messages(tab) == if put_back.is_empty() { [] } else { [message] }
  }
}

test "a fresh start's message stays apart from the one for photos put back" with Roll = OddRoll {} {
  tab = open_with_collected([5, 6], false)
  heart = css(".collection figure:first-child .heart")
  press_each(tab, ["Collected (2)", heart, "Start over", heart])
  expect messages(tab).sorted() == ["Put back 2 photos.", "Your earlier memories were set aside."]
}
