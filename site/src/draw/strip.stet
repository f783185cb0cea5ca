// The selected furrow, pulled straight. Its plots lie from the origin toward the right.
import ../rules/furrows { Furrow }
import ../rules/land { Land }
import ../rules/placements { Mark }
import ../rules/plowing { turns }
import ../rules/runs { End, matches_from }
import ../rules/ways { Way }
import ./geometry { Area, Point }
import ./ox { draw_ox }
import ./pen { Pen }
import ./plots {
  draw_cross, draw_cursor, draw_end, draw_marks, draw_ring, draw_selected_ridge, draw_way,
  sown_runs, team_color, way_color,
}

// `lettering` is the height of a number, in plots.
pub data Strip { furrow: Furrow, turns: List<Int>, lettering: F64 }

const smallest_number_pixels = 11.0
const end_room = 1.2

pub fn Strip.new(land: Land, furrow: Furrow, pixels_wide: F64) -> Strip {
  plot_pixels = max(pixels_wide, 1.0) / (F64(furrow.plots.size) + 2.0 * end_room)
  Strip {
    furrow,
    turns: turns(land, furrow.team, furrow.plots),
    lettering: (smallest_number_pixels / plot_pixels).clamp(0.3, 0.8),
  }
}

fn Strip.length(self) -> F64 { F64(@furrow.plots.size) }

pub fn Strip.area(self) -> Area {
  Area {
    left: -end_room,
    top: -1.3 * @lettering,
    width: @length() + 2.0 * end_room,
    height: 1.2 + 4.3 * @lettering,
  }
}

pub fn Strip.route(self) -> List<Point> {
  List.filled_by(@furrow.plots.size, at => Point(F64(at) + 0.5, 0.5))
}

// The marks are the furrow's own, from end A to end B.
pub fn Strip.draw(self, pen: Pen, marks: [Mark], way: Way?, pointed: Int, ringed: [Int]) {
  (route, team) = (@route(), @furrow.team)
  draw_selected_ridge(pen, route, team)
  if way is some(shown) { draw_way(pen, route, shown) }
  draw_marks(pen, route, marks)
  for turn in @turns { draw_turn(pen, F64(turn)) }
  for at, plot in @furrow.plots {
    if ringed.has(plot) { draw_ring(pen, route[at]) }
    if plot == pointed { draw_cursor(pen, route[at], "#33261a") }
  }

  for (length, x) in @run_labels(marks) {
    pen.label(length, Point(x, -0.7 * @lettering), @lettering * 1.1, "#33261a")
  }
}

// Each sown run's length, and how far along the strip its middle is.
fn Strip.run_labels(self, marks: [Mark]) -> List<(Text, F64)> {
  sown_runs(@route(), marks).map(run => ("{run.size}", run[0].toward(run[run.size - 1], 0.5).x))
}

// Once the player has noted a start, an ox stands there.
pub fn Strip.draw_ends(self, pen: Pen, start: End?) {
  team = @furrow.team
  for end in End.all {
    spot = Point(@from_end(end, -end_room / 2.0), 0.5)
    if start == end {
      pen.placed(spot, spot.angle_to(Point(0.5, 0.5)), 1.05, () => draw_ox(pen, team))
    } else {
      draw_end(pen, spot, end, team, 0.2 + 0.45 * @lettering)
    }
  }
}

// Once the player has noted a start, the other end's ruler fades. `crops` is the furrow's sown
// plots, if its field has sprouted.
pub fn Strip.draw_rulers(self, pen: Pen, start: End?, crops: List<Bool>?) {
  for end in End.all {
    is_faded = start is not none and start != end
    @draw_ruler(pen, end, crops, if is_faded { "#cfc3a8" } else { team_color(@furrow.team) })
  }
}

// How far down an end's ruler or row lies.
fn Strip.level(self, end: End) -> F64 {
  1.2 + @lettering * (if end == :a { 0.7 } else { 2.2 })
}

fn Strip.from_end(self, end: End, distance: F64) -> F64 {
  if end == :a { distance } else { @length() - distance }
}

// A sprig of hedge shows where the furrow turns.
fn draw_turn(pen: Pen, x: F64) {
  pen.dotted_line([Point(x, 0.08), Point(x, 1.0)], 0.06, "#2f5526")
  for side in [-0.13, 0.13] { pen.disc(Point(x + side, 1.02), 0.11, "#2f5526") }
  pen.disc(Point(x, 0.99), 0.14, "#437230")
  pen.disc(Point(x - 0.03, 0.95), 0.06, "#5f9140")
}

// A ruler is the list drawn to scale, packed as tightly as it will go against one end. If the crops
// read from that end, each run slides along to lie under its own.
fn Strip.draw_ruler(self, pen: Pen, start: End, crops: List<Bool>?, color: Str) {
  y = @level(start)
  var grown = List<Bool>(), distance = 0
  if crops is some(line) and matches_from(line, @furrow.list, start) { grown = line }
  if start == :b { grown.reverse() }
  for run in @furrow.list {
    while grown.get(distance) == false { distance += 1 }
    near = @from_end(start, F64(distance) + 0.06)
    far = @from_end(start, F64(distance + run) - 0.06)
    pen.bar(Point(near, y), Point(far, y), 1.25 * @lettering, "{color}30")
    pen.label("{run}", Point((near + far) / 2.0, y), @lettering, color)
    distance += run + 1
  }

  arrow = if start == :a { "→" } else { "←" }
  pen.label(arrow, Point(@from_end(start, -end_room / 2.0), y), 1.2 * @lettering, color)
}

// A row has a block where all of an end's ways are sown, and a cross where all are bare.
pub fn Strip.draw_row(self, pen: Pen, end: End, agreed: List<Mark>?) {
  y = @level(end)
  row = agreed else {
    pen.label("{end.letter} is ruled out", Point(@length() / 2.0, y), @lettering, way_color)
    return
  }

  pen.label(end.letter, Point(@from_end(end, -end_room / 2.0), y), @lettering, way_color)
  for at, mark in row {
    middle = Point(F64(at) + 0.5, y)
    color = if mark == :sown { "{way_color}ff" } else { "{way_color}20" }
    pen.bar(middle.plus(-0.44, 0.0), middle.plus(0.44, 0.0), 1.25 * @lettering, color)
    if mark == :bare {
      pen.placed(middle, 0.0, 2.6 * @lettering, () => draw_cross(pen, Point(0.0, 0.0), way_color))
    }
  }
}
