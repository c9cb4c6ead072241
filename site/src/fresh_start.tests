import test_tabs { css, open_tab, wait }
import ./album { Roll }
import ./views/odd_roll { OddRoll, story_days }
import ./views/tab_steps {
  headline, his_photos, open_and_press, open_with_his_memory, press_each, saved_notebook, tally,
}

with test_tabs

test "undoing a fresh start brings back the earlier memories, beside any newer ones" {
  set_time_limit(120s)
  tab = open_with_his_memory()
  tab.click("Start over")
  expect headline(tab) == "5,763 photos could be the one"
  expect tally(tab) == "From 726 of 726 occasions, with 65 roughly dated prints"
  tab.click("Maya: not sure")
  tab.click("Undo")
  with_maya = his_photos().count(photo => photo.people.has(:maya))
  expect headline(tab) == "{with_maya} photos could be the one"
}

test "undoing a search by Dad's memory drops his clues, but not a second thought about one" {
  tab = open_and_press([
    "Summer",
    "Before the move",
    "Search by this memory",
    "Around the move",
    "Undo",
  ])

  expect tab.texts(css(".phrase")) == ["around the move", "in summer"]
}

test "undoing a fresh start keeps a memory that another tab has added since" {
  (first, second) = (open_tab("/"), open_tab("/"))
  first.click("Summer")
  first.click("Start over")
  second.click("Joe: not sure")
  first.click("Undo")
  expect second.texts(css(".phrase")).sorted() == ["in summer", "with Joe"]
}

test "a fresh start can still be undone after a search by Dad's memory" {
  tab = open_and_press(["Summer", "Start over", "Search by this memory", "Undo"])
  expect tab.texts(css(".phrase")) == ["in summer"]
}

test "a fresh start whose Undo has run out isn't undone with the next" {
  tab = open_and_press(["Summer", "Start over"])
  wait(11s)
  press_each(tab, ["Joe: not sure", "Start over", "Undo"])
  expect tab.texts(css(".phrase")) == ["with Joe"]
}

// The lanes and the headline. Each call has a browser of its own, so it's a first visit.
fn after_undo(earlier: Str, since: [Text]) -> (List<Text>, Text) {
  tab = open_tab("/", browser: "{earlier} {since.join(" ")}")
  press_each(tab, [earlier, "Search by this memory"])
  press_each(tab, since)
  tab.click("Undo")
  (tab.texts(css(".phrase")), headline(tab))
}

test "undoing a search keeps an answer given since, even if it's the same as a clue" {
  set_time_limit(120s)
  expect after_undo("Maya: not sure", ["Forget in winter", "Winter"])
    == (["in winter", "with Maya"], "753 photos could be the one")
  expect after_undo("Maya: not sure", ["Before the move", "After the move"])
    == (["after the move", "with Maya"], "1,899 photos could be the one")
  expect after_undo("Summer", ["Forget in winter", "Winter"])
    == (["in winter"], "1,502 photos could be the one")
}

test "undoing a search keeps an answer that was changed, and changed back" {
  expect after_undo("Summer", ["Spring", "Spring"])
    == (["in winter"], "1,502 photos could be the one")
}

test "undoing a search brings back what it set aside, even if its clue has been forgotten" {
  set_time_limit(120s)
  expect after_undo("Maya: not sure", []) == (["with Maya"], "2,981 photos could be the one")
  expect after_undo("Summer", ["Forget in winter"])
    == (["in summer"], "1,910 photos could be the one")
}

// There are few topics, so that a clue is often taken back and given again.
table Press   | button: Str             | is_fresh_start: Bool {
  winter      | "Winter"                | false
  summer      | "Summer"                | false
  after_move  | "After the move"        | false
  before_move | "Before the move"       | false
  start_over  | "Start over"            | true
  search      | "Search by this memory" | true
}

data Turn { press: Press, is_in_other_tab: Bool }
type Turns = List<Turn> where it.size <= 6

fn newer_over_older(newer: [Memory], older: [Memory]) -> List<Memory> {
  newer + older.filter(memory => not newer.any(it => it.topic() == memory.topic()))
}

test "Undo leaves what's been said since in any tab, over what was set aside" (turns: Turns)
    with Roll = OddRoll { roll: story_days(1) } {
  set_time_limit(120s)
  (tab, other) = (open_tab("/"), open_tab("/"))
  press_each(tab, ["Summer", "Maya: not sure"])
  var set_aside = saved_notebook(tab).memories, said = List<Memory>()
  tab.click("Search by this memory")

  for Turn { press, is_in_other_tab } in turns {
    if not tab.is_visible(press.button) or tab.is_disabled(press.button) { continue }
    before = saved_notebook(tab).memories
    if press.is_fresh_start {
      tab.click(press.button)
      set_aside = newer_over_older(said, set_aside)
      said.clear()
    } else {
      (if is_in_other_tab { other } else { tab }).click(press.button)
      said =
        saved_notebook(tab).memories.filter(memory => said.has(memory) or not before.has(memory))
    }
  }

  tab.click("Undo")
  expect Set.of(saved_notebook(tab).memories) == Set.of(newer_over_older(said, set_aside))
}
