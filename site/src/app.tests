import test_tabs { css, open_tab }

test "the top floor's furniture is drawn" with test_tabs {
  tab = open_tab("/")
  expect tab.count(css(".display")) == 16 and tab.count(css(".counter")) == 4
  expect tab.count(css(".walkway")) == 13 and tab.count(css(".coats")) == 1
  expect tab.count(css(".shopper")) == 2 and tab.count(css(".mat [data-gift=cake]")) == 2
}
