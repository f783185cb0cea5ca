import test_tabs { css, open_tab, wait }
import ./draw/geometry { Point }
import ./playing {
  drag_along_strip, drag_over, drawn_field, drawn_rulers, drawn_strip, hex_at, strip_pixel,
}

with test_tabs

test "the strip straightens whichever furrow is selected" {
  tab = open_tab("/")
  drag_over(tab, [(0, 1), (1, 1)])
  tab.click("Cross off")
  drag_over(tab, [(1, 0)])
  expect tab.is_visible("8 plots, 1 turn")
  expect drawn_strip(tab) == ".x....##"
  tab.click("North–south")
  expect drawn_strip(tab) == ".#....#x"
  expect tab.attribute(css("#strip"), "aria-label")
    == "From A to B: blank, sown, blank, blank, blank, blank, sown, bare"
}

test "a run that's sown along the strip goes around the turn in the field" {
  tab = open_tab("/")
  tab.click("East–west furrow: 4 1, open")
  drag_along_strip(tab, 3, 6)
  expect drawn_field(tab) == ".... .... #... ###."
}

test "each furrow remembers which end the player thinks it starts at" {
  tab = open_tab("/")
  noted = css(".start[aria-pressed=true]")
  tab.click("Starts at A")
  tab.click("Starts at B")
  expect tab.texts(noted) == ["Starts at B"]
  tab.click("North–south")
  expect tab.texts(noted) == []
  tab.click("East–west")
  expect tab.texts(noted) == ["Starts at B"]
  tab.click("Starts at B")
  expect tab.texts(noted) == []
}

test "the rulers lay the list out from each end, and a noted start fades the other" {
  tab = open_tab("/")
  tab.click("East–west furrow: 4 1, open")
  expect drawn_rulers(tab) == ["####.#..", "..#.####"]
  tab.click("Starts at B")
  expect drawn_rulers(tab) == ["........", "..#.####"]
}

test "a sprig of hedge stands in the strip where the furrow turns" {
  tab = open_tab("/")
  wait(50ms)
  sprigs = [1, 2, 3, 4, 5, 6, 7].filter(at => {
    hex_at(tab, "#strip", strip_pixel(tab, at, within: Point(0.0, 1.06))) == "#437230"
  })

  expect sprigs == [4]
}
