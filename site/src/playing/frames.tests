// Where each plot is on its canvas, in whichever field the tab shows.
import test_tabs { BrowserTab, css }
import ../draw/geometry { Area, Point }
import ../draw/signs { whole_scene }
import ../draw/strip { Strip }
import ../rules/furrows { Furrow }
import ../rules/puzzle { Puzzle }
import ./opening { first_places }
import ./reading { field_name }

pub fn shown_puzzle(tab: BrowserTab) -> Puzzle {
  title = field_name(tab)
  place = first_places().first_where(place => place.title() == title) else panic("unknown field")
  place.puzzle()
}

pub fn shown_furrow(tab: BrowserTab) -> Furrow {
  pressed = tab.bounding_box(css(".sign[aria-pressed=true]"))
  index =
    tab.bounding_boxes(css(".sign")).find_where(box => box == pressed) else panic("it's a sign")
  shown_puzzle(tab).furrows[index]
}

// Where a canvas has its origin, and how many pixels it gives a plot.
pub data Frame { origin: Point, scale: F64 }

fn Frame.new(tab: BrowserTab, canvas: Str, area: Area) -> Frame {
  box = tab.bounding_box(css(canvas))
  scale = min(box.width / area.width, box.height / area.height)
  middle = Point(box.width / 2.0, box.height / 2.0)
  Frame { origin: middle.plus(-area.middle().x * scale, -area.middle().y * scale), scale }
}

pub fn Frame.pixel(self, column: Int, row: Int, within: Point = Point(0.5, 0.5)) -> Point {
  @origin.plus((F64(column) + within.x) * @scale, (F64(row) + within.y) * @scale)
}

pub fn field_frame(tab: BrowserTab) -> Frame {
  Frame(tab, "#field", whole_scene(shown_puzzle(tab)))
}

pub fn strip_frame(tab: BrowserTab) -> Frame {
  strip = Strip(shown_puzzle(tab).land, shown_furrow(tab), tab.bounding_box(css("#strip")).width)
  Frame(tab, "#strip", strip.area())
}

pub fn field_pixel(
  tab: BrowserTab,
  column: Int,
  row: Int,
  within: Point = Point(0.5, 0.5),
) -> Point {
  field_frame(tab).pixel(column, row, within: within)
}

pub fn strip_pixel(tab: BrowserTab, at: Int, within: Point = Point(0.5, 0.5)) -> Point {
  strip_frame(tab).pixel(at, 0, within: within)
}
