import test_tabs { css, open_tab }

test "the sample is drawn" with test_tabs {
  tab = open_tab("/")
  expect tab.count(css(".track")) == 5 and tab.count(css(".marker")) == 30
}
