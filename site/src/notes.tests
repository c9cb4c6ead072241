// The notebook's claims don't say which change a button makes, so these read back what's saved.
import json
import test_tabs { BrowserTab, css }
import ./album { Roll }
import ./views/odd_roll { OddRoll }
import ./views/tab_steps { headline, open_with_saved, photos_on, saved_notebook }

with test_tabs

fn saved_parts(tab: BrowserTab) -> (List<Memory>, List<Text>, Set<Int>) {
  notebook = saved_notebook(tab)
  (notebook.memories, notebook.landmarks.values(), notebook.collection)
}

test "each button changes its own part of the notebook, and leaves the other two" {
  set_time_limit(120s)
  (winter, with_theo) = (Memory.seasons([:winter]), Memory.person(:theo, true))
  var start = Notebook()
  start.remember(winter)
  start.name(photos_on("2016-08-20")[0].id, "the move")
  start.name(photos_on("2019-04-06")[0].id, "the dog")
  start.collect([5, 900])
  (tab, hearts) = (open_with_saved(json.encode(start)), Set.of([5, 900]))

  tab.click("Start over")
  expect saved_parts(tab) == ([], ["the move", "the dog"], hearts)
  tab.click("Undo")
  tab.click("Theo: not sure")
  expect saved_parts(tab) == ([winter, with_theo], ["the move", "the dog"], hearts)
  tab.click("Forget in winter")
  expect saved_parts(tab) == ([with_theo], ["the move", "the dog"], hearts)

  tab.click("Rename the dog")
  tab.type("What does the family call it?", "the puppy")
  tab.click("Save landmark")
  tab.click("Rename the move")
  tab.click("Remove name")
  expect saved_parts(tab) == ([with_theo], ["the puppy"], hearts)

  tab.click("Search by this memory")
  clues = saved_notebook(tab).memories
  expect clues.size == 3 and saved_parts(tab) == (clues, ["the puppy"], hearts)
  tab.click("Collected (2)")
  tab.click("Put them all back")
  expect saved_parts(tab) == (clues, ["the puppy"], Set<Int>())
}

// The buttons that offer an Undo.
type Eraser = start_over | search_by_clues | heart | put_all_back

table button_of(eraser: Eraser) -> Text {
  :start_over      => "Start over"
  :search_by_clues => "Search by this memory"
  :heart           => css(".collection figure:first-child .heart")
  :put_all_back    => "Put them all back"
}

test "whatever any two buttons take away can all be brought back" with Roll = OddRoll {} {
  var start = Notebook()
  start.remember(:seasons([:summer]))
  start.remember(:person(:maya, true))
  start.collect([1, 5, 6])
  tab = open_with_saved(json.encode(start))
  tab.click("Collected (3)")
  for button in [button_of(each(Eraser.all)), button_of(each(Eraser.all))] {
    if tab.is_visible(button) and tab.is_enabled(button) { tab.click(button) }
  }

  // F8 leads to the newest Undo.
  for _ in 0..tab.count("Undo") {
    tab.press("f8")
    tab.press("enter")
  }

  expect saved_parts(tab) == (start.memories, [], start.collection)
}

test "a saved notebook with two memories on one topic isn't used" {
  var notebook = Notebook()
  notebook.remember(:person(:theo, true))
  notebook.remember(:person(:maya, false))
  tab = open_with_saved(json.encode(notebook))
  expect tab.texts(css(".phrase")) == ["with Theo", "without Maya"]
  tab.store(:local, "notebook", json.encode(notebook).replace("maya", "theo"))
  tab.reload()
  expect tab.count(css(".phrase")) == 0 and headline(tab) == "5,763 photos could be the one"
}

test "however a saved notebook is unreadable, the page says so and keeps a copy"
    with Roll = OddRoll {} {
  var notebook = Notebook()
  notebook.remember(:person(:theo, true))
  notebook.remember(:person(:maya, false))
  notebook.collect([5])
  whole = json.encode(notebook)
  tab = open_with_saved(whole)
  expect tab.is_visible("Collected (1)") and not tab.has_text(css("body"), "couldn't be read")

  damaged: Text = each(
    Text(whole[..whole.size - 1]),
    whole.replace("maya", "theo"),
    whole.replace("maya", "a stranger"),
    whole.replace("person", "weather"),
    whole.replace("[5]", "5"),
  )

  tab.store(:local, "notebook", damaged)
  if each(true, false) { tab.reload() }
  tab.click("Winter")
  expect tab.has_text(css("body"), "couldn't be read")
  expect tab.stored(:local, "notebook.unread") == damaged
}

test "what was saved before the questions about the picture still loads" {
  memories = `{"seasons":["winter"]},{"landmark":[2467,"after"]},{"landmark":[3317,"before"]},`
    + `{"person":["maya",true]},{"places":["garden"]}`
  rest = `"landmarks":[[2467,"the move"],[3317,"the dog arrived"]],"collection":[2986,2987]`
  tab = open_with_saved(`{"memories":[` + memories + `],` + rest + `}`)
  clues = `{"seasons":["summer"]},{"landmark":[2467,"before"]},{"person":["theo",true]}`
  tab.store(:local, "hunt", `{"hunt":{"photo":2169,"clues":[` + clues + `],"is_found":false}}`)
  tab.reload()
  expect headline(tab) == "42 photos could be the one" and tab.is_visible("Collected (2)")
  expect tab.is_visible("“It was in summer, before the move and with Theo.”")
}
