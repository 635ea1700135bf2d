import test_tabs { css, open_tab }

with test_tabs

test "the page opens among the hedges" {
  tab = open_tab("/")
  expect tab.count(css(".cutout")) > 20
}
