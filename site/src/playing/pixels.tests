// What the canvases show, read back from their pixels.
import test_tabs { BrowserTab, css, wait }
import ../draw/geometry { Point }
import ./frames { field_frame, shown_furrow, shown_puzzle, strip_frame }

const sown_color = "#f0c550"
const cross_color = "#e6d5b8"
const soil_color = "#3f2a1b"
const sprig_color = "#437230"
const ring_color = "#7dffc0"

// How far down the strip A's ruler or row lies, and then B's, in plots.
pub const ruler_levels = [1.41, 1.86]

pub fn hex_at(tab: BrowserTab, canvas: Str, pixel: Point) -> Text {
  color = tab.color_at(css(canvas), pixel.x, pixel.y)
  "#{color.r.hex(2)}{color.g.hex(2)}{color.b.hex(2)}"
}

// Reads the marks back from the canvas's pixels, with a space between rows. A ~ has neither a mark
// nor soil.
pub fn drawn_field(tab: BrowserTab) -> Text {
  wait(50ms)
  (land, frame) = (shown_puzzle(tab).land, field_frame(tab))
  rows = List.filled_by(land.height(), row => {
    List.filled_by(land.width, column => drawn_plot(tab, frame.pixel(column, row))).join("")
  })

  rows.join(" ")
}

fn drawn_plot(tab: BrowserTab, pixel: Point) -> Text {
  mark = drawn_mark(tab, "#field", pixel)
  if mark == "." and hex_at(tab, "#scenery", pixel) != soil_color { "~" } else { mark }
}

fn drawn_mark(tab: BrowserTab, canvas: Str, pixel: Point) -> Text {
  color = hex_at(tab, canvas, pixel)
  if color == sown_color { "#" } else if color == cross_color { "x" } else { "." }
}

pub fn drawn_strip(tab: BrowserTab) -> Text {
  wait(50ms)
  (length, frame) = (shown_furrow(tab).plots.size, strip_frame(tab))
  List.filled_by(length, at => drawn_mark(tab, "#strip", frame.pixel(at, 0))).join("")
}

// The plots that an east–west furrow's two rulers cover, unless they've faded from red to gray.
pub fn drawn_rulers(tab: BrowserTab) -> List<Text> {
  wait(50ms)
  (length, frame) = (shown_furrow(tab).plots.size, strip_frame(tab))
  ruler_levels.map(y => {
    List
      .filled_by(length, at => {
        pixel = frame.pixel(at, 0, within: Point(0.25, y))
        color = tab.color_at(css("#strip"), pixel.x, pixel.y)
        if color.r > 2 * color.g { "#" } else { "." }
      })
      .join("")
  })
}

// The positions in the strip that have a sprig of hedge just before them.
pub fn drawn_sprigs(tab: BrowserTab) -> List<Int> {
  wait(50ms)
  (length, frame) = (shown_furrow(tab).plots.size, strip_frame(tab))
  List.filled_by(length, at => Int(at)).filter(at => {
    hex_at(tab, "#strip", frame.pixel(at, 0, within: Point(0.0, 1.06))) == sprig_color
  })
}

// The column and row of each plot that has a hint's ring.
pub fn drawn_rings(tab: BrowserTab) -> List<(Int, Int)> {
  wait(50ms)
  (land, frame) = (shown_puzzle(tab).land, field_frame(tab))
  List
    .filled_by(land.size(), plot => (land.column(plot), land.row(plot)))
    .filter(((column, row)) => {
      hex_at(tab, "#field", frame.pixel(column, row, within: Point(0.88, 0.5))) == ring_color
    })
}
