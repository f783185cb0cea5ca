import test_tabs { css, open_tab }

with test_tabs

test "each furrow of the first field has its list on a sign" {
  tab = open_tab("/")
  expect tab.texts(css(".sign")) == ["4 1 1", "4 1", "5 1", "1 2 2"]
}

test "the help lists the keys, which do nothing while it's open" {
  tab = open_tab("/")
  tab.click("How to play")
  expect tab.is_visible("Change team")
  tab.press("s")
  tab.press("escape")
  expect not tab.is_visible("Change team")
  expect tab.is_disabled("Undo")
}
