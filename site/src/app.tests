import test_tabs { css, open_tab }

test "the page draws a sample of the library" with test_tabs {
  expect open_tab("/").count(css(".scene")) == 48
}
