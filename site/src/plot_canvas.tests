import test_tabs { css, open_tab }
import ./draw/geometry { Point }
import ./playing/frames { field_pixel }
import ./playing/gestures { drag_over, point_at_plot }
import ./playing/opening { open_field, open_phone }
import ./playing/pixels { drawn_field }

with test_tabs

test "a click sows a plot, and a second click rubs it out" {
  tab = open_tab("/")
  drag_over(tab, [(2, 1)])
  expect drawn_field(tab) == ".... ..#. .... ...."
  drag_over(tab, [(2, 1)])
  expect drawn_field(tab) == ".... .... .... ...."
}

test "a quick drag misses no plot, and leaves crosses alone" {
  tab = open_tab("/")
  tab.click("Cross off")
  drag_over(tab, [(1, 0)])
  tab.click("Sow")
  drag_over(tab, [(0, 0), (3, 0), (3, 1)])
  expect drawn_field(tab) == "#x## ...# .... ...."
}

test "the right button and Shift both use the other tool" {
  tab = open_tab("/")
  point_at_plot(tab, 3, 0)
  tab.right_click(css("#field"))
  tab.key_down("shift")
  drag_over(tab, [(0, 3), (1, 3)])
  expect drawn_field(tab) == "...x .... .... xx.."
}

test "a drag that's let go outside the field ends there" {
  tab = open_tab("/")
  drag_over(tab, [(2, 2), (6, 2)])
  point_at_plot(tab, 0, 0)
  expect drawn_field(tab) == ".... .... ..## ...."
}

test "a touch that's interrupted leaves no marks" {
  tab = open_phone(1280, 800)
  (from, to) = (field_pixel(tab, 0, 0), field_pixel(tab, 2, 0))
  tab.finger_down(css("#field"), from.x, from.y)
  tab.finger_move(css("#field"), to.x, to.y)
  expect drawn_field(tab) == "###. .... .... ...."
  tab.cancel_touch()
  expect drawn_field(tab) == ".... .... .... ...."
  drag_over(tab, [(3, 3)])
  expect drawn_field(tab) == ".... .... .... ...#"
}

test "a drag over a hedge that runs in sows the soil on both sides, and that's saved" {
  tab = open_field("The Horseshoe")
  drag_over(tab, [(1, 1), (6, 1), (6, 5)])
  tab.reload()
  expect drawn_field(tab) == "...~... .##~### ...~..# ......# ......# ......#"
}

test "a drag over a pond marks just its banks" {
  tab = open_field("Dewpond Field")
  drag_over(tab, [(2, 3), (5, 3)])
  tab.click("Cross off")
  drag_over(tab, [(4, 6), (4, 2)])
  expect drawn_field(tab)
    == "........ ........ ....x... ..#~~#.. ...~~... ....x... ....x... ........"
}

test "a press where there's no soil begins no stroke, and leaves the cursor where it was" {
  tab = open_field("Hungry Hill")
  for start in [(4, 4), (2, 1), (7, 8)] { drag_over(tab, [start, (6, 6)]) }
  expect tab.is_disabled("Undo")
  expect tab.texts(css(".pasture p")) == ["Row 1, column 4: blank"]
}

test "a click in any corner of a plot finds it, on a wide screen and on a phone" {
  tab = open_field("Hare's Form")
  tab.resize(each(1280, 360), 740)
  for (column, row, within) in [
    (2, 0, Point(0.1, 0.1)),
    (4, 4, Point(0.1, 0.9)),
    (0, 5, Point(0.9, 0.1)),
    (9, 8, Point(0.9, 0.9)),
  ] {
    pixel = field_pixel(tab, column, row, within: within)
    tab.point_at(css("#field"), pixel.x, pixel.y)
    tab.pointer_down()
    tab.pointer_up()
    expect tab.texts(css(".pasture p")) == ["Row {row + 1}, column {column + 1}: sown"]
  }
}
