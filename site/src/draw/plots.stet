// How a furrow looks, whether it winds through the field or lies straight in the strip. A route
// here is the middle of each of the furrow's plots, from end A to end B.
import ../rules/placements { Mark }
import ../rules/plowing { Team }
import ../rules/runs { End }
import ../rules/ways { Way }
import ./geometry { Point, noise }
import ./pen { Pen }

const ridge_width = 0.84

// This matches --way in style.css.
pub const way_color = "#6b4a9c"

// These match the signs' colors in style.css.
pub table team_color(team: Team) -> Str {
  :east_west   => "#b5432a"
  :north_south => "#2a6496"
}

// These are pale enough to show against the soil.
pub table team_glow(team: Team) -> Str {
  :east_west   => "#ffb59c"
  :north_south => "#a5d5ff"
}

pub fn draw_selected_ridge(pen: Pen, route: [Point], team: Team) {
  pen.line(route, ridge_width + 0.1, team_glow(team))
  draw_ridge(pen, route, color: "#8a5f3a")
}

pub fn draw_ridge(pen: Pen, route: [Point], color: Str = "#6a482d") {
  // Each line is narrower than the last, which leaves grooves that bend around the turns.
  pen.line(route, ridge_width, color)
  for width in [0.56, 0.22] {
    pen.line(route, width, "#3f2a1b30")
    pen.line(route, width - 0.06, color)
  }

  draw_borders(pen, route)
}

fn draw_borders(pen: Pen, route: [Point]) {
  for at in 1..route.size {
    (from, to) = (route[at - 1], route[at])
    border = from.toward(to, 0.5)
    (x, y) = ((to.y - from.y) * 0.4, (to.x - from.x) * 0.4)
    pen.line([border.plus(x, y), border.plus(-x, -y)], 0.04, "#3f2a1bd0")
  }
}

// A way's runs are violet beds with a pale rim. They go beneath the marks, and are wider than a
// sown run, so that both can be seen.
pub fn draw_way(pen: Pen, route: [Point], way: Way) {
  for run in sown_runs(route, way.marks()) {
    pen.line(run, 0.8, "#f3e9ff")
    pen.line(run, 0.73, way_color)
    draw_borders(pen, run)
  }
}

// A run is drawn as one band, so that it can be seen to continue around a turn.
pub fn draw_marks(pen: Pen, route: [Point], marks: [Mark]) {
  for run in sown_runs(route, marks) {
    pen.line(run.map(at => at.plus(0.0, 0.035)), 0.64, "#4a2c1280")
    pen.line(run, 0.64, "#f0c550")
  }

  for at, mark in marks {
    match mark {
      :sown => draw_seeds(pen, route[at])
      :bare => draw_cross(pen, route[at], "#e6d5b8")
      :blank => {}
    }
  }
}

pub fn sown_runs(route: [Point], marks: [Mark]) -> List<List<Point>> {
  var runs = List<List<Point>>()
  for at, mark in marks {
    if mark != :sown { continue }
    if at == 0 or marks[at - 1] != :sown { runs.push([]) }
    runs[runs.size - 1].push(route[at])
  }

  runs
}

pub fn draw_seeds(pen: Pen, middle: Point) {
  for seed in 0..3 {
    angle = 2.1 * (F64(seed) + noise(middle, 0))
    at = middle.plus(0.14 * angle.cos(), 0.14 * angle.sin())
    pen.oval(at, 0.07, 0.038, "#a86f1c", angle: angle + noise(middle, seed))
  }
}

pub fn draw_cross(pen: Pen, middle: Point, color: Str) {
  for slope in [-0.13, 0.13] {
    pen.line([middle.plus(-0.13, slope), middle.plus(0.13, -slope)], 0.075, color)
  }
}

pub fn draw_end(pen: Pen, at: Point, end: End, team: Team, radius: F64) {
  pen.disc(at, radius, "#fbf4e2")
  pen.disc(at, radius * 0.86, team_color(team))
  pen.label(end.letter, at, radius * 1.15, "#ffffff")
}

// The cursor is a bracket in each corner of its plot.
pub fn draw_cursor(pen: Pen, middle: Point, color: Str) {
  for x in [-0.46, 0.46] {
    for y in [-0.46, 0.46] {
      pen.line([middle.plus(x, 0.6 * y), middle.plus(x, y), middle.plus(0.6 * x, y)], 0.05, color)
    }
  }
}

// A ring picks out a plot that a hint has just filled in.
pub fn draw_ring(pen: Pen, middle: Point) {
  pen.circle(middle, 0.38, 0.1, "#14432f")
  pen.circle(middle, 0.38, 0.055, "#7dffc0")
}
