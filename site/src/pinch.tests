import test_tabs { BrowserTab, css, open_tab }
import ./draw/geometry { Point }
import ./playing/frames { field_pixel, strip_pixel }
import ./playing/gestures { point_at_plot, press_all }
import ./playing/opening { open_phone }
import ./playing/pixels { drawn_field }

with test_tabs

test "a second finger calls off the first one's stroke, and begins none" {
  tab = open_tab("/")
  (from, to) = (field_pixel(tab, 0, 0), field_pixel(tab, 1, 0))
  (canvas, stray) = if each(true, false) {
    ("#field", field_pixel(tab, 3, 3))
  } else {
    ("#strip", strip_pixel(tab, 6))
  }

  tab.finger_down(css("#field"), from.x, from.y)
  tab.finger_down(css(canvas), stray.x, stray.y, finger: 2)
  tab.finger_up(finger: 2)
  tab.finger_move(css("#field"), to.x, to.y)
  tab.finger_up()
  expect drawn_field(tab) == ".... .... .... ...."
}

type Spot = plot | hedge | sign | strip | title | disabled_button

// Two fingers on the same kind of spot land a little apart.
fn Spot.on_page(self, tab: BrowserTab, finger: Int) -> Point {
  (target, pixel) = match self {
    :plot => ("#field", field_pixel(tab, 1, finger))
    :hedge => ("#field", field_pixel(tab, -1, finger, within: Point(0.6, 0.9)))
    :sign => (".sign[aria-label*=' 1 2 2']", Point(8.0, 20.0 * F64(finger)))
    :strip => ("#strip", strip_pixel(tab, 2 * finger))
    :title => ("h1", Point(60.0 * F64(finger), 10.0))
    :disabled_button => (".ways > button:last-child", Point(30.0 * F64(finger), 20.0))
  }

  (box, page) = (tab.bounding_box(css(target)), tab.bounding_box(css(".page")))
  pixel.plus(box.x - page.x, box.y - page.y)
}

// Once the first finger has dragged, a browser may zoom without telling the page that it has.
type Gesture = two_finger_tap | spread | drag_then_spread | first_comes_back

fn Gesture.make(self, tab: BrowserTab, first: Point, second: Point) {
  page = css(".page")
  tab.finger_down(page, first.x, first.y)
  if self == :drag_then_spread { tab.finger_move(page, first.x + 70.0, first.y) }
  tab.finger_down(page, second.x, second.y, finger: 2)
  if self is :spread | :drag_then_spread {
    tab.finger_move(page, second.x + 80.0, second.y, finger: 2)
    tab.finger_move(page, first.x - 40.0, first.y)
  }

  tab.finger_up()
  if self == :first_comes_back {
    tab.finger_down(page, first.x, first.y)
    tab.finger_up()
  }

  tab.finger_up(finger: 2)
}

test "two fingers change no mark, note, undo or redo, wherever they land and however they move" {
  set_time_limit(180s)
  gesture = each(Gesture.all)
  tab = open_phone(390, 1200)  // The whole page fits, so two fingers can't scroll a spot away.
  press_all(tab, "b s right x ctrl+z")
  saved = tab.stored(:local, "diary")
  spots = Spot.all.map(spot => (spot, spot.on_page(tab, 1), spot.on_page(tab, 2)))
  for (first, here, _) in spots {
    for (second, _, there) in spots {
      gesture.make(tab, here, there)
      expect (first, second, tab.stored(:local, "diary")) == (first, second, saved)
    }
  }

  tab.press("ctrl+shift+z")
  expect drawn_field(tab) == "#x.. .... .... ...."
  press_all(tab, "ctrl+z ctrl+z")
  expect drawn_field(tab) == ".... .... .... ...."

  // One finger still marks.
  plot = Spot.plot.on_page(tab, 1)
  tab.finger_down(css(".page"), plot.x, plot.y)
  tab.finger_up()
  expect drawn_field(tab) == ".... .#.. .... ...."
}

test "fingers don't call off the mouse's stroke" {
  tab = open_tab("/")
  point_at_plot(tab, 0, 0)
  tab.pointer_down()
  Gesture.two_finger_tap.make(tab, Spot.strip.on_page(tab, 1), Spot.strip.on_page(tab, 2))
  point_at_plot(tab, 1, 0)
  tab.pointer_up()
  expect drawn_field(tab) == "##.. .... .... ...."
}
