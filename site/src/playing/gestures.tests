// What a player does with the keys, the mouse or a finger.
import test_tabs { BoundingBox, BrowserTab, css, wait }
import ./frames { field_pixel, strip_pixel }

pub fn press_all(tab: BrowserTab, presses: Str) {
  for press in presses.words() { tab.press(press) }
}

pub fn point_at_plot(tab: BrowserTab, column: Int, row: Int) {
  pixel = field_pixel(tab, column, row)
  tab.point_at(css("#field"), pixel.x, pixel.y)
}

// Presses at the first column and row, moves straight to each of the others, and lets go.
pub fn drag_over(tab: BrowserTab, plots: [(Int, Int)]) {
  for at, (column, row) in plots {
    point_at_plot(tab, column, row)
    if at == 0 { tab.pointer_down() }
  }

  tab.pointer_up()
}

pub fn point_in_strip(tab: BrowserTab, at: Int) {
  pixel = strip_pixel(tab, at)
  tab.point_at(css("#strip"), pixel.x, pixel.y)
}

pub fn drag_along_strip(tab: BrowserTab, from: Int, to: Int) {
  point_in_strip(tab, from)
  tab.pointer_down()
  point_in_strip(tab, to)
  tab.pointer_up()
}

// Taps whatever is now in the middle of the box, and pauses so that the next isn't a double tap.
pub fn tap_spot(tab: BrowserTab, box: BoundingBox) {
  page = tab.bounding_box(css(".page"))
  (x, y) = (box.x + box.width / 2.0, box.y + box.height / 2.0)
  tab.finger_down(css(".page"), x - page.x, y - page.y)
  tab.finger_up()
  wait(700ms)
}

pub fn solve_kitchen_plot(tab: BrowserTab) {
  drag_over(tab, [(0, 0), (0, 3), (2, 3)])
  drag_over(tab, [(1, 1), (3, 1), (3, 2)])
  drag_over(tab, [(2, 0)])
}

// Turns the wheel over the buttons, so it scrolls the controls if they can, and otherwise the page.
pub fn scroll_down(tab: BrowserTab, pixels: F64) {
  tab.scroll_by(css(".moves"), 0.0, pixels)
  wait(700ms)
}
