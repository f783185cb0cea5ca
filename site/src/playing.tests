// Steps and questions that the page tests share. They work in whichever field the tab shows, and a
// new tab shows the Kitchen Plot:
//
//     #.#.    The east–west furrows are rows 0 and 1, which turns in the east,
//     ####    and rows 2 and 3, which turns in the west.
//     #..#    The north–south furrows are columns 0 and 1, which turns in the south,
//     ###.    and columns 2 and 3, which turns in the north.
import test_tabs { BoundingBox, BrowserTab, css, open_blank_tab, open_tab, wait }
import ./draw/geometry { Area, Point }
import ./draw/signs { whole_scene }
import ./draw/strip { Strip }
import ./rules/farm { Place, fields }
import ./rules/furrows { Furrow }
import ./rules/generator { Acreage }
import ./rules/puzzle { Puzzle }

// The fields that a new player can choose among.
pub fn first_places() -> List<Place> {
  List.filled_by(fields.size, index => Place.farm(index))
    + Acreage.all.map(acreage => Place.open_country(acreage, 1))
}

pub fn field_name(tab: BrowserTab) -> Text { tab.texts(css(".masthead h2")).join("") }

pub fn shown_puzzle(tab: BrowserTab) -> Puzzle {
  title = field_name(tab)
  place = first_places().first_where(place => place.title() == title) else panic("unknown field")
  place.puzzle()
}

fn shown_furrow(tab: BrowserTab) -> Furrow {
  pressed = tab.bounding_box(css(".sign[aria-pressed=true]"))
  index =
    tab.bounding_boxes(css(".sign")).find_where(box => box == pressed) else panic("it's a sign")
  shown_puzzle(tab).furrows[index]
}

// Where a canvas has its origin, and how many pixels it gives a plot.
data Frame { origin: Point, scale: F64 }

fn Frame.new(tab: BrowserTab, canvas: Str, area: Area) -> Frame {
  box = tab.bounding_box(css(canvas))
  scale = min(box.width / area.width, box.height / area.height)
  middle = Point(box.width / 2.0, box.height / 2.0)
  Frame { origin: middle.plus(-area.middle().x * scale, -area.middle().y * scale), scale }
}

fn Frame.pixel(self, column: Int, row: Int, within: Point = Point(0.5, 0.5)) -> Point {
  @origin.plus((F64(column) + within.x) * @scale, (F64(row) + within.y) * @scale)
}

fn field_frame(tab: BrowserTab) -> Frame { Frame(tab, "#field", whole_scene(shown_puzzle(tab))) }

fn strip_frame(tab: BrowserTab) -> Frame {
  strip = Strip(shown_puzzle(tab).land, shown_furrow(tab), tab.bounding_box(css("#strip")).width)
  Frame(tab, "#strip", strip.area())
}

pub fn field_pixel(
  tab: BrowserTab,
  column: Int,
  row: Int,
  within: Point = Point(0.5, 0.5),
) -> Point {
  field_frame(tab).pixel(column, row, within: within)
}

pub fn point_at_plot(tab: BrowserTab, column: Int, row: Int) {
  pixel = field_pixel(tab, column, row)
  tab.point_at(css("#field"), pixel.x, pixel.y)
}

// Presses at the first column and row, moves straight to each of the others, and lets go.
pub fn drag_over(tab: BrowserTab, plots: [(Int, Int)]) {
  for at, (column, row) in plots {
    point_at_plot(tab, column, row)
    if at == 0 { tab.pointer_down() }
  }

  tab.pointer_up()
}

// Reads the marks back from the canvas's pixels, with a space between rows. A ~ has neither a mark
// nor soil.
pub fn drawn_field(tab: BrowserTab) -> Text {
  wait(50ms)
  (land, frame) = (shown_puzzle(tab).land, field_frame(tab))
  rows = List.filled_by(land.height(), row => {
    List.filled_by(land.width, column => drawn_plot(tab, frame.pixel(column, row))).join("")
  })

  rows.join(" ")
}

fn drawn_plot(tab: BrowserTab, pixel: Point) -> Text {
  mark = drawn_mark(tab, "#field", pixel)
  if mark == "." and hex_at(tab, "#scenery", pixel) != "#3f2a1b" { "~" } else { mark }
}

fn drawn_mark(tab: BrowserTab, canvas: Str, pixel: Point) -> Text {
  match hex_at(tab, canvas, pixel) {
    "#f0c550" => "#"
    "#e6d5b8" => "x"
    else => "."
  }
}

pub fn selected_sign(tab: BrowserTab) -> Text {
  tab.texts(css(".sign[aria-pressed=true]")).join("|")
}

pub fn strip_pixel(tab: BrowserTab, at: Int, within: Point = Point(0.5, 0.5)) -> Point {
  strip_frame(tab).pixel(at, 0, within: within)
}

pub fn point_in_strip(tab: BrowserTab, at: Int) {
  pixel = strip_pixel(tab, at)
  tab.point_at(css("#strip"), pixel.x, pixel.y)
}

pub fn drag_along_strip(tab: BrowserTab, from: Int, to: Int) {
  point_in_strip(tab, from)
  tab.pointer_down()
  point_in_strip(tab, to)
  tab.pointer_up()
}

pub fn drawn_strip(tab: BrowserTab) -> Text {
  wait(50ms)
  (length, frame) = (shown_furrow(tab).plots.size, strip_frame(tab))
  List.filled_by(length, at => drawn_mark(tab, "#strip", frame.pixel(at, 0))).join("")
}

// The plots that an east–west furrow's two rulers cover, unless they've faded from red to gray.
pub fn drawn_rulers(tab: BrowserTab) -> List<Text> {
  wait(50ms)
  (length, frame) = (shown_furrow(tab).plots.size, strip_frame(tab))
  [1.41, 1.86].map(y => {
    List
      .filled_by(length, at => {
        pixel = frame.pixel(at, 0, within: Point(0.25, y))
        color = tab.color_at(css("#strip"), pixel.x, pixel.y)
        if color.r > 2 * color.g { "#" } else { "." }
      })
      .join("")
  })
}

// The positions in the strip that have a sprig of hedge just before them.
pub fn drawn_sprigs(tab: BrowserTab) -> List<Int> {
  wait(50ms)
  (length, frame) = (shown_furrow(tab).plots.size, strip_frame(tab))
  List.filled_by(length, at => Int(at)).filter(at => {
    hex_at(tab, "#strip", frame.pixel(at, 0, within: Point(0.0, 1.06))) == "#437230"
  })
}

// The column and row of each plot that has a hint's ring.
pub fn drawn_rings(tab: BrowserTab) -> List<(Int, Int)> {
  wait(50ms)
  (land, frame) = (shown_puzzle(tab).land, field_frame(tab))
  List
    .filled_by(land.size(), plot => (land.column(plot), land.row(plot)))
    .filter(((column, row)) => {
      hex_at(tab, "#field", frame.pixel(column, row, within: Point(0.88, 0.5))) == "#7dffc0"
    })
}

pub fn hex_at(tab: BrowserTab, canvas: Str, pixel: Point) -> Text {
  color = tab.color_at(css(canvas), pixel.x, pixel.y)
  "#{color.r.hex(2)}{color.g.hex(2)}{color.b.hex(2)}"
}

pub fn press_all(tab: BrowserTab, presses: Str) {
  for press in presses.words() { tab.press(press) }
}

pub fn solve_kitchen_plot(tab: BrowserTab) {
  drag_over(tab, [(0, 0), (0, 3), (2, 3)])
  drag_over(tab, [(1, 1), (3, 1), (3, 2)])
  drag_over(tab, [(2, 0)])
}

pub fn visit_field(tab: BrowserTab, name: Str) {
  tab.click("Fields")
  tab.click(name)
  wait(600ms)  // Any sooner, a press where the card was would be the rest of a double click.
}

pub fn open_field(name: Str) -> BrowserTab {
  tab = open_tab("/")
  visit_field(tab, name)
  tab
}

pub fn open_phone(width: Int, height: Int) -> BrowserTab {
  tab = open_blank_tab()
  tab.add_touch_screen()
  tab.resize(width, height)
  tab.visit("/")
  tab
}

// Taps whatever is now in the middle of the box, and pauses so that the next isn't a double tap.
pub fn tap_spot(tab: BrowserTab, box: BoundingBox) {
  page = tab.bounding_box(css(".page"))
  (x, y) = (box.x + box.width / 2.0, box.y + box.height / 2.0)
  tab.finger_down(css(".page"), x - page.x, y - page.y)
  tab.finger_up()
  wait(700ms)
}

// Opens the Kitchen Plot, and shows the ways of its north–south 5 1.
pub fn show_five_one() -> BrowserTab {
  tab = open_tab("/")
  tab.press("t")
  tab.click("Show ways")
  tab
}

pub fn caption(tab: BrowserTab) -> Text { tab.texts(css(".caption")).join("") }

// The way's plots, as a screen reader is told them.
pub fn spoken_way(tab: BrowserTab) -> Text {
  spoken = tab.texts(css(".ways [aria-live] .sr-only")).join("").replace("From A to B: ", "")
  spoken.replace("sown", "#").replace("bare", "x").replace(", ", "")
}

// The way that's drawn along the selected furrow, which has to be the same in the strip and the
// field. It's read from the edge of each bed, where a mark doesn't reach.
pub fn drawn_way(tab: BrowserTab) -> Text {
  wait(50ms)
  (land, furrow) = (shown_puzzle(tab).land, shown_furrow(tab))
  (strip, field) = (strip_frame(tab), field_frame(tab))
  var picture = ""
  for at, plot in furrow.plots {
    has_bed = is_violet(tab, "#strip", strip.pixel(at, 0, within: Point(0.5, 0.16)))
    edge = if furrow.team == :east_west { Point(0.5, 0.16) } else { Point(0.16, 0.5) }
    (column, row) = (land.column(plot), land.row(plot))

    // At a turn, a sown run covers one of the two sides.
    expect has_bed == [edge, Point(1.0 - edge.x, 1.0 - edge.y)].any(side => {
      is_violet(tab, "#field", field.pixel(column, row, within: side))
    })

    picture.add(if has_bed { "#" } else { "x" })
  }

  picture
}

// A's row and then B's, in a strip that's wide enough for its smallest lettering. An end that's
// ruled out has no plots in its row.
pub fn drawn_rows(tab: BrowserTab) -> List<Text> {
  wait(50ms)
  (length, frame) = (shown_furrow(tab).plots.size, strip_frame(tab))
  [1.41, 1.86].map(y => {
    if hex_at(tab, "#strip", frame.pixel(0, 0, within: Point(0.2, y))) == "#000000" { return "" }
    List
      .filled_by(length, at => {
        if is_violet(tab, "#strip", frame.pixel(at, 0, within: Point(0.2, y))) { return "#" }
        if is_violet(tab, "#strip", frame.pixel(at, 0, within: Point(0.5, y))) { "x" } else { "." }
      })
      .join("")
  })
}

// The other team's dotted path may tint it.
fn is_violet(tab: BrowserTab, canvas: Str, pixel: Point) -> Bool {
  color = tab.color_at(css(canvas), pixel.x, pixel.y)
  color.a > 127 and color.b > color.g + 40 and color.r > color.g
}
