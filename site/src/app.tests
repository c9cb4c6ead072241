import json
import test_tabs { css, open_tab }
import ./rules/notebook { Notebook }
import ./views/tab_steps { headline }

with test_tabs

test "a saved notebook that can't be read gives way to a new one, and the page says so" {
  tab = open_tab("/")
  tab.click("Winter")
  tab.store(:local, "notebook", "scribbles")
  tab.reload()
  expect headline(tab) == "5,763 photos could be the one"
  expect tab.has_text(css("body"), "couldn't be read")
}

test "saved ids that aren't in the library do no harm" {
  var stale = Notebook()
  stale.name(99_999, "a dream")
  stale.remember(:landmark(88_888, :after))
  stale.collect([77_777])
  tab = open_tab("/")
  tab.store(:local, "notebook", json.encode(stale))
  expect tab.texts(css(".phrase")) == ["after an occasion that has gone"]
  expect tab.is_visible("Collected (0)") and headline(tab) == "5,763 photos could be the one"
  expect tab.is_visible("Name an occasion, and it will appear here.")
}

test "the page survives someone pressing things at random" {
  set_time_limit(300s)
  open_tab("/").run_random_steps(40)
}
