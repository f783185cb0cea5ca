import test_tabs { css, open_tab }
import ./playing { drag_over, drawn_field }

with test_tabs

test "marks and noted starts outlast a reload" {
  tab = open_tab("/")
  drag_over(tab, [(0, 1), (2, 1)])
  tab.click("Starts at B")
  tab.reload()
  expect drawn_field(tab) == ".... ###. .... ...."
  expect tab.texts(css(".start[aria-pressed=true]")) == ["Starts at B"]
}

test "two tabs add to the same field" {
  (first, second) = (open_tab("/"), open_tab("/"))
  drag_over(first, [(0, 0)])
  drag_over(second, [(3, 3)])
  drag_over(first, [(1, 0)])
  expect drawn_field(first) == "##.. .... .... ...#"
  expect drawn_field(second) == "##.. .... .... ...#"
}

test "play goes on when what's saved can't be read, or nothing more can be saved" {
  tab = open_tab("/")
  tab.store(:local, "diary", "turnips")
  tab.reload()
  tab.set_storage_full(true)
  drag_over(tab, [(0, 0)])
  drag_over(tab, [(2, 0)])
  expect drawn_field(tab) == "#.#. .... .... ...."
}
