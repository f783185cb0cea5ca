// Steps and questions that the page tests share. Most of them play the Kitchen Plot:
//
//     #.#.    The east–west furrows are rows 0 and 1, which turns in the east,
//     ####    and rows 2 and 3, which turns in the west.
//     #..#    The north–south furrows are columns 0 and 1, which turns in the south,
//     ###.    and columns 2 and 3, which turns in the north.
import test_tabs { BrowserTab, css, wait }
import ./draw/geometry { Area, Point }
import ./draw/signs { whole_scene }
import ./draw/strip { Strip }
import ./rules/farm { Place }

pub fn pixel_in(tab: BrowserTab, canvas: Str, area: Area, point: Point) -> Point {
  box = tab.bounding_box(css(canvas))
  scale = min(box.width / area.width, box.height / area.height)
  Point(
    box.width / 2.0 + (point.x - area.middle().x) * scale,
    box.height / 2.0 + (point.y - area.middle().y) * scale,
  )
}

pub fn field_pixel(tab: BrowserTab, column: Int, row: Int) -> Point {
  scene = whole_scene(Place.farm(0).puzzle())
  pixel_in(tab, "#field", scene, Point(F64(column) + 0.5, F64(row) + 0.5))
}

pub fn point_at_plot(tab: BrowserTab, column: Int, row: Int) {
  pixel = field_pixel(tab, column, row)
  tab.point_at(css("#field"), pixel.x, pixel.y)
}

// Presses at the first column and row, moves straight to each of the others, and lets go.
pub fn drag_over(tab: BrowserTab, plots: [(Int, Int)]) {
  for at, (column, row) in plots {
    point_at_plot(tab, column, row)
    if at == 0 { tab.pointer_down() }
  }

  tab.pointer_up()
}

// Reads the marks back from the canvas's pixels, with a space between rows.
pub fn drawn_field(tab: BrowserTab) -> Text {
  wait(50ms)
  rows = List.filled_by(4, row => {
    List.filled_by(4, column => drawn_mark(tab, "#field", field_pixel(tab, column, row))).join("")
  })

  rows.join(" ")
}

fn drawn_mark(tab: BrowserTab, canvas: Str, pixel: Point) -> Text {
  match hex_at(tab, canvas, pixel) {
    "#f0c550" => "#"
    "#e6d5b8" => "x"
    else => "."
  }
}

pub fn selected_sign(tab: BrowserTab) -> Text {
  tab.texts(css(".sign[aria-pressed=true]")).join("|")
}

pub fn strip_pixel(tab: BrowserTab, at: Int, within: Point = Point(0.5, 0.5)) -> Point {
  puzzle = Place.farm(0).puzzle()
  area = Strip(puzzle.land, puzzle.furrows[0], tab.bounding_box(css("#strip")).width).area()
  pixel_in(tab, "#strip", area, within.plus(F64(at), 0.0))
}

pub fn drag_along_strip(tab: BrowserTab, from: Int, to: Int) {
  (start, end) = (strip_pixel(tab, from), strip_pixel(tab, to))
  tab.point_at(css("#strip"), start.x, start.y)
  tab.pointer_down()
  tab.point_at(css("#strip"), end.x, end.y)
  tab.pointer_up()
}

pub fn drawn_strip(tab: BrowserTab) -> Text {
  wait(50ms)
  List.filled_by(8, at => drawn_mark(tab, "#strip", strip_pixel(tab, at))).join("")
}

// The plots that an east–west furrow's two rulers cover, unless they've faded from red to gray.
pub fn drawn_rulers(tab: BrowserTab) -> List<Text> {
  wait(50ms)
  [1.41, 1.86].map(y => {
    List
      .filled_by(8, at => {
        pixel = strip_pixel(tab, at, within: Point(0.25, y))
        color = tab.color_at(css("#strip"), pixel.x, pixel.y)
        if color.r > 2 * color.g { "#" } else { "." }
      })
      .join("")
  })
}

// The column and row of each plot that has a hint's ring.
pub fn drawn_rings(tab: BrowserTab) -> List<(Int, Int)> {
  wait(50ms)
  List.filled_by(16, plot => (Int(plot % 4), Int(plot / 4))).filter(((column, row)) => {
    rim = field_pixel(tab, column, row).toward(field_pixel(tab, column + 1, row), 0.38)
    hex_at(tab, "#field", rim) == "#7dffc0"
  })
}

pub fn hex_at(tab: BrowserTab, canvas: Str, pixel: Point) -> Text {
  color = tab.color_at(css(canvas), pixel.x, pixel.y)
  "#{color.r.hex(2)}{color.g.hex(2)}{color.b.hex(2)}"
}

pub fn solve_kitchen_plot(tab: BrowserTab) {
  drag_over(tab, [(0, 0), (0, 3), (2, 3)])
  drag_over(tab, [(1, 1), (3, 1), (3, 2)])
  drag_over(tab, [(2, 0)])
}

pub fn visit_field(tab: BrowserTab, name: Str) {
  tab.click("Fields")
  tab.click(name)
}
