// How a furrow looks, whether it winds through the field or lies straight in the strip. A route
// here is the middle of each of the furrow's plots, from end A to end B.
import ./geometry { Point }
import ./pen { Pen }

const ridge_width = 0.86

pub fn draw_ridge(pen: Pen, route: [Point]) {
  pen.line(route, ridge_width, "#6e4b2f")
  for at in 1..route.size {
    (from, to) = (route[at - 1], route[at])
    border = from.toward(to, 0.5)
    (x, y) = ((to.y - from.y) * 0.41, (to.x - from.x) * 0.41)
    pen.line([border.plus(x, y), border.plus(-x, -y)], 0.025, "#3f2a1b70")
  }
}
