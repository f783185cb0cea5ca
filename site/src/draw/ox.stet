// An ox, seen from above. It's about one unit long, and stands at the origin facing east.
import ../rules/plowing { Team }
import ./geometry { Point }
import ./pen { Pen }
import ./plots { team_color }

const hide = "#f4ead8"
const outline = "#3a2a1c"

// `stride` swings from -1 to 1 as it walks.
pub fn draw_ox(pen: Pen, team: Team, stride: F64 = 0.0) {
  for side in [-1.0, 1.0] {
    pen.oval(Point(0.1 + 0.07 * stride * side, 0.2 * side), 0.06, 0.045, outline)
    pen.oval(Point(-0.28 - 0.07 * stride * side, 0.19 * side), 0.06, 0.045, outline)
  }

  tail_tip = Point(-0.52, 0.08 + 0.06 * stride)
  pen.line([Point(-0.4, 0.0), Point(-0.48, 0.0), tail_tip], 0.03, outline)
  pen.disc(tail_tip, 0.035, outline)
  pen.line([Point(-0.22, 0.0), Point(0.04, 0.0)], 0.45, outline)
  pen.line([Point(-0.22, 0.0), Point(0.04, 0.0)], 0.41, hide)
  pen.oval(Point(-0.31, -0.06), 0.08, 0.07, "#a9774a")
  pen.bar(Point(-0.23, 0.0), Point(0.09, 0.0), 0.44, team_color(team))
  draw_head(pen)
}

fn draw_head(pen: Pen) {
  for side in [-1.0, 1.0] {
    horn = [Point(0.29, 0.07 * side), Point(0.3, 0.21 * side), Point(0.41, 0.25 * side)]
    pen.oval(Point(0.23, 0.15 * side), 0.035, 0.07, "#a9774a")
    pen.line(horn, 0.075, outline)
    pen.line(horn, 0.04, "#ffe9a8")
  }

  pen.oval(Point(0.34, 0.0), 0.17, 0.125, outline)
  pen.oval(Point(0.34, 0.0), 0.15, 0.105, hide)
  pen.oval(Point(0.445, 0.0), 0.05, 0.075, "#dd9f8f")
  for side in [-1.0, 1.0] { pen.disc(Point(0.35, 0.06 * side), 0.017, outline) }
}
