import test_tabs { css, open_tab }

with test_tabs

test "the turning points are the family's real ones, and can be used at once" {
  tab = open_tab("/")
  tab.click("Find more landmarks")
  (reasons, dates) = (tab.texts(css(".suggestions b")), tab.texts(css(".suggestions small")))
  for (reason, date) in [
    ("A much-photographed day", "14 Jun 2008"),
    ("First dated photos of Maya", "9 May 2011"),
    ("First dated photos of Theo", "27 Sep 2014"),
    ("First dated photos at the Alder Road house", "20 Aug 2016"),
    ("First dated photos of Biscuit", "6 Apr 2019"),
  ] {
    expect reasons.find(reason).map(position => dates[position]) == date
  }

  expect not reasons.has("First dated photos of Dad")
  tab.click("Around 9 May 2011")
  expect tab.texts(css(".phrase")) == ["around 9 May 2011"]
}
