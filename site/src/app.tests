import test_tabs { css, open_tab }

with test_tabs

test "each furrow of the first field has its list on a sign" {
  tab = open_tab("/")
  expect tab.texts(css(".sign")) == ["4 1 1", "4 1", "5 1", "1 2 2"]
}
