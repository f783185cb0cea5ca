import test_tabs { css, open_tab }
import ./playing { drag_over, drawn_field, drawn_rings, open_field, selected_sign }

with test_tabs

test "a hint marks what both directions agree on, whichever start the player has noted" {
  tab = open_tab("/")
  tab.click(each("Sow", "Starts at A", "Starts at B"))
  tab.click("Hint")

  // From A the furrow is ####.#.#, and from B it's #.#.####.
  expect drawn_field(tab) == "#.#. #.#. .... ...."
  expect tab.texts(css(".advice"))
    == ["The list 4 1 1 fits 1 way from A and 1 way from B. Both agree on the 4 ringed plots."]
}

test "a hint rings only the plots that it filled in, until the next move" {
  tab = open_tab("/")
  drag_over(tab, [(0, 0)])
  tab.click("Hint")
  expect drawn_rings(tab) == [(2, 0), (0, 1), (2, 1)]
  tab.click("Undo")
  expect drawn_field(tab) == "#... .... .... ...."
  expect drawn_rings(tab) == []
  expect tab.count(css(".advice")) == 0
}

test "after a mistake, a hint names the furrow and marks nothing" {
  tab = open_tab("/")
  drag_over(tab, [(2, 3), (3, 3)])
  drag_over(tab, [(0, 0)])
  tab.click("Hint")
  expect selected_sign(tab) == "4 1"
  expect tab.is_visible("There’s a wrong mark in the furrow listed 4 1. Find it before you go on.")
  expect drawn_field(tab) == "#... .... .... ..##"
  tab.click("Rub out wrong marks")
  expect drawn_field(tab) == "#... .... .... ..#."
}

test "a hint is about the selected furrow, if that has anything to give" {
  tab = open_tab("/")
  tab.click("North–south")
  tab.click("Hint")

  // The run of 5 starts at one of the first four plots, so it always covers the turn.
  expect drawn_field(tab) == ".... .... .... ##.."
  expect tab.texts(css(".advice"))
    == ["The list 5 1 fits 3 ways from A and 3 ways from B. They all agree on the 2 ringed plots."]
}

test "a hint in open country follows its furrow around two turns" {
  tab = open_field("Croft no. 1")
  tab.click("Hint")

  // From A the furrow is ##.#########, and from B it's #########.##.
  expect drawn_field(tab) == "~~##~~ ###.~~ ###.## ...... ~..... ~....."
  expect drawn_rings(tab)
    == [(2, 0), (3, 0), (0, 1), (1, 1), (2, 1), (0, 2), (1, 2), (2, 2), (4, 2), (5, 2)]
}

test "a wrong cross is a mistake too, and rubbing out takes every wrong mark but no right one" {
  tab = open_field("Goose Acre")
  drag_over(tab, [(0, 4), (2, 4)])
  tab.click("Cross off")
  drag_over(tab, [(2, 0), (3, 0)])
  tab.click("Hint")
  expect selected_sign(tab) == "2 3"
  expect drawn_field(tab) == "~.xx. ~.... ..... ..... ###~~"
  tab.click("Rub out wrong marks")
  expect drawn_field(tab) == "~.x.. ~.... ..... ..... #.#~~"
}
