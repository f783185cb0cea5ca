import test_tabs { css, open_tab }
import ./keys
import ./playing/frames { field_pixel, strip_pixel }
import ./playing/gestures { drag_along_strip, drag_over, point_at_plot, point_in_strip, press_all }
import ./playing/opening { open_field }
import ./playing/pixels { drawn_field, drawn_rulers, drawn_sprigs, drawn_strip }
import ./playing/reading { selected_sign }

with test_tabs

test "the strip straightens whichever furrow is selected" {
  tab = open_tab("/")
  drag_over(tab, [(0, 1), (1, 1)])
  tab.click("Cross off")
  drag_over(tab, [(1, 0)])
  expect tab.is_visible("8 plots, 1 turn")
  expect drawn_strip(tab) == ".x....##"
  tab.click("North–south")
  expect drawn_strip(tab) == ".#....#x"
  expect tab.attribute(css("#strip"), "aria-label")
    == "From A to B: blank, sown, blank, blank, blank, blank, sown, bare"
}

test "a run that's sown along the strip goes around the turn in the field" {
  tab = open_tab("/")
  tab.click("East–west furrow: 4 1, open")
  drag_along_strip(tab, 3, 6)
  expect drawn_field(tab) == ".... .... #... ###."
}

test "a drag in the strip keeps its plots when T selects another furrow, and takes no more" {
  tab = open_tab("/")
  point_in_strip(tab, 0)
  tab.pointer_down()
  point_in_strip(tab, 2)
  tab.press("t")
  point_in_strip(tab, 5)
  tab.pointer_up()
  expect drawn_field(tab) == "###. .... .... ...."
  tab.click("Undo")
  expect drawn_field(tab) == ".... .... .... ...."
}

test "a press in the strip doesn't slip into the furrow that a hint selects" {
  tab = open_tab("/")
  tab.click("North–south furrow: 1 2 2, open")
  pixel = strip_pixel(tab, 1)
  tab.point_at(css("#strip"), pixel.x, pixel.y)
  tab.pointer_down()
  tab.press("h")
  tab.point_at(css("#strip"), pixel.x + 1.0, pixel.y)
  tab.pointer_up()
  expect drawn_field(tab) == "#.#. #.#. ..#. ...."
  tab.click("Undo")
  expect drawn_field(tab) == "#.#. #.#. .... ...."
}

test "a drag in the strip goes on after a nudge that selects the same furrow" {
  tab = open_tab("/")
  point_in_strip(tab, 0)
  tab.pointer_down()
  point_in_strip(tab, 1)
  tab.press("n")
  point_in_strip(tab, 3)
  tab.pointer_up()
  expect drawn_field(tab) == "#### .... .... ...."
}

// Every key that the page has, now or later, and two pairs that lead away and back.
fn keys_to_try() -> List<Text> {
  keys.commands.map(command => command.keys.replace("mod", "ctrl")) + ["t t", "up down"]
}

test "whatever is pressed, a drag in the strip takes its own furrow's plots until it's left" {
  set_time_limit(120s)
  presses = each(keys_to_try())

  // The 4 1 goes west along row 2 and back along row 3, and decides nothing, so all help leaves it.
  tab = open_tab("/")
  tab.click("East–west furrow: 4 1, open")
  point_in_strip(tab, 0)
  tab.pointer_down()
  point_in_strip(tab, 1)
  var has_left = false
  for press in presses.words() {
    tab.press(press)
    has_left = has_left or selected_sign(tab) != "4 1"
  }

  var expected: List<Text> = drawn_field(tab).words().list().map(row => "{row}")
  if not has_left and presses != "ctrl+z" {
    for row in 2..4 { expected[row] = expected[row].replace(".", "#") }
  }

  point_in_strip(tab, 7)
  tab.pointer_up()
  expect drawn_field(tab) == expected.join(" ")
}

test "a drag that wanders from the strip into the field, or back, takes none of the other's plots" {
  tab = open_tab("/")
  point_in_strip(tab, 0)
  tab.pointer_down()
  tab.press("t")
  point_at_plot(tab, 3, 3)
  tab.pointer_up()
  expect drawn_field(tab) == "#... .... .... ...."

  drag_along_strip(tab, 1, 2)
  point_at_plot(tab, 1, 3)
  tab.pointer_down()
  (field, strip) = (tab.bounding_box(css("#field")), tab.bounding_box(css("#strip")))
  below = field.x + field_pixel(tab, 1, 3).x - strip.x
  tab.point_at(css("#strip"), below, strip_pixel(tab, 0).y)
  tab.pointer_up()
  expect drawn_field(tab) == "#... #... #... .#.."
}

test "a drag in the field goes on, whichever furrow is selected" {
  tab = open_tab("/")
  point_at_plot(tab, 0, 3)
  tab.pointer_down()
  press_all(tab, each("t", "n"))
  point_at_plot(tab, 2, 3)
  tab.pointer_up()
  expect drawn_field(tab) == ".... .... .... ###."
}

test "each furrow remembers which end the player thinks it starts at" {
  tab = open_tab("/")
  noted = css(".start[aria-pressed=true]")
  tab.click("Starts at A")
  tab.click("Starts at B")
  expect tab.texts(noted) == ["Starts at B"]
  tab.click("North–south")
  expect tab.texts(noted) == []
  tab.click("East–west")
  expect tab.texts(noted) == ["Starts at B"]
  tab.click("Starts at B")
  expect tab.texts(noted) == []
}

test "the rulers lay the list out from each end, and a noted start fades the other" {
  tab = open_tab("/")
  tab.click("East–west furrow: 4 1, open")
  expect drawn_rulers(tab) == ["####.#..", "..#.####"]
  tab.click("Starts at B")
  expect drawn_rulers(tab) == ["........", "..#.####"]
}

test "a sprig of hedge stands in the strip where the furrow turns" {
  tab = open_tab("/")
  expect drawn_sprigs(tab) == [4]
}

test "a furrow beside a pond is straightened through both of its turns" {
  // It goes west along row 2, east along row 3 as far as the pond, and back along row 4.
  tab = open_field("Dewpond Field")
  drag_over(tab, [(7, 2)])
  expect tab.is_visible("14 plots, 2 turns")
  drag_along_strip(tab, 7, 12)
  expect drawn_strip(tab) == "#......######."
  expect drawn_field(tab)
    == "........ ........ #......# ###~~... .##~~... ........ ........ ........"
  expect drawn_sprigs(tab) == [8, 11]
}

test "the longest furrow can be marked at both ends, and has its list drawn to scale" {
  // It goes west along row 2, and back along row 3.
  tab = open_field("Hare's Form")
  tab.click("East–west furrow: 1 1 4 2 1, open")
  expect drawn_rulers(tab) == ["#.#.####.##.#.......", ".......#.##.####.#.#"]
  drag_along_strip(tab, 1, -1)
  tab.click("Cross off")
  drag_along_strip(tab, 17, 20)
  expect drawn_strip(tab) == "##...............xxx"
  expect drawn_field(tab).words().list()[1..5].join(" ")
    == "~~......~~ ........## .......xxx ~~~~......"
}

test "the strip follows the selection from a long furrow to one of three plots" {
  tab = open_field("Goose Acre")
  tab.click("East–west furrow: 1 1, open")
  drag_along_strip(tab, 2, 2)
  expect tab.is_visible("3 plots, no turns")
  expect drawn_strip(tab) == "..#"
  expect drawn_sprigs(tab) == []
  expect drawn_field(tab) == "~.... ~.... ..... ..... ..#~~"
}

test "the strip's plots are drawn where a click finds them, after the window gets shorter" {
  tab = open_tab("/")
  drag_along_strip(tab, 6, 7)
  tab.hover("Fields")  // A pointer that left the strip later would have it drawn again.
  expect drawn_strip(tab) == "......##"
  tab.resize(1280, 560)
  expect drawn_strip(tab) == "......##"
}

test "in a sprouted field, the true start's ruler lies under its crops" {
  tab = open_field("The Horseshoe")
  tab.set_reduced_motion(true)
  expect drawn_rulers(tab) == ["##.##.#..", "..#.##.##"]
  tab.press("w")  // The rulers come back in place of its rows.
  while tab.is_enabled("Hint") { tab.press("h") }
  tab.click("East–west furrow: 2 2 1, matched")
  expect drawn_rulers(tab) == [".........", "#.##...##"]

  // This one may have started at either end.
  tab.click("East–west furrow: 3 2 2 3, matched")
  expect drawn_rulers(tab) == ["###.##..##.###", "###.##..##.###"]
}
