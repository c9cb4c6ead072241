import test_tabs { css, open_tab }

with test_tabs

test "the occasions are shown oldest first, a page at a time" {
  tab = open_tab("/")
  expect tab.texts(css(".occasion .date"))[..2] == ["About 2005–2006", "About Jun–Aug 2006"]
  expect tab.is_visible("Occasions 1–15 of 726") and tab.is_disabled("Earlier")
  tab.click("Later")
  expect tab.is_visible("Occasions 16–30 of 726") and tab.count(css(".occasion")) == 15
  tab.click("Earlier")
  expect tab.is_visible("Occasions 1–15 of 726")
}
