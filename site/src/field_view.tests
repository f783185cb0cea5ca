import test_tabs { css, open_tab, wait }
import ./playing { drag_over, field_pixel, hex_at, point_at_plot, selected_sign }

with test_tabs

test "a sign selects its furrow, and a click in the field keeps to the same team" {
  tab = open_tab("/")
  expect selected_sign(tab) == "4 1 1"
  tab.click("North–south furrow: 1 2 2, open")
  expect selected_sign(tab) == "1 2 2"
  drag_over(tab, [(0, 3)])
  expect selected_sign(tab) == "5 1"
  tab.click("East–west")
  expect selected_sign(tab) == "4 1"
}

test "pointing at a plot picks out the other team's furrow through it" {
  tab = open_tab("/")
  expect tab.texts(css(".sign.crossing")) == ["5 1"]
  point_at_plot(tab, 3, 2)
  expect tab.texts(css(".sign.crossing")) == ["1 2 2"]
}

test "a sign is ticked when its furrow matches from either end, and flagged when it can't" {
  tab = open_tab("/")
  drag_over(tab, [(3, 2)])
  drag_over(tab, [(0, 2), (0, 3), (2, 3)])
  expect tab.texts(css(".sign.matched")) == ["4 1"]
  expect tab.texts(css(".sign.impossible")) == []
  drag_over(tab, [(3, 3)])
  expect tab.texts(css(".sign.matched")) == []
  expect tab.texts(css(".sign.impossible")) == ["4 1"]
}

test "an ox takes the place of the letter at the end that's been noted" {
  tab = open_tab("/")
  tab.click("Starts at B")
  wait(50ms)

  // End B is at the west of row 1, and the ox's muzzle reaches just into that plot.
  rows_with_an_ox = [0, 1, 2, 3].filter(row => {
    muzzle = field_pixel(tab, 0, row).toward(field_pixel(tab, -1, row), 0.364)
    hex_at(tab, "#field", muzzle) == "#dd9f8f"
  })

  expect rows_with_an_ox == [1]
}
