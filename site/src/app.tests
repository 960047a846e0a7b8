import test_tabs { css, open_tab }

with test_tabs

test "the comb shows its honey, the size of each patch and an arrow into each cell" {
  tab = open_tab("/")
  expect tab.count(css(".cell .drop")) == 18 and tab.count(css(".arrow")) == 18
  expect tab.texts(css(".fits .size")) == ["4"]
}
