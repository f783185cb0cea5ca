// The parts of a field that change as it's played.
import ../rules/furrows { Furrow }
import ../rules/land { Land }
import ../rules/placements { Mark }
import ../rules/puzzle { Puzzle }
import ../rules/runs { End }
import ./geometry { Point, middle_of }
import ./pen { Pen }
import ./plots { draw_cursor, draw_end, draw_marks, draw_ridge, draw_selected_ridge, team_glow }
import ./signs { number_size }

// `crossing` is the other team's furrow through the plot that's pointed at.
pub data Focus { selected: Furrow, crossing: Furrow, pointed: Int }

pub fn route_of(land: Land, furrow: Furrow) -> List<Point> {
  furrow.plots.map(plot => middle_of(land, plot))
}

// Two teams' ridges at once would only make a grid, so just the selected furrow's team is shown.
pub fn draw_field(pen: Pen, puzzle: Puzzle, marks: [Mark], focus: Focus) {
  (land, team) = (puzzle.land, focus.selected.team)
  shown = puzzle.furrows.filter(furrow => furrow.team == team)
  for furrow in shown { draw_ridge(pen, route_of(land, furrow)) }
  draw_selected_ridge(pen, route_of(land, focus.selected), team)

  crossing = route_of(land, focus.crossing)
  pen.line(crossing, 0.42, "{team_glow(team.other())}40")
  pen.dotted_line(crossing, 0.06, team_glow(team.other()))

  for furrow in shown {
    draw_marks(pen, route_of(land, furrow), furrow.straighten(marks))
  }

  draw_cursor(pen, middle_of(land, focus.pointed), "#ffffff")
  for end in End.all {
    draw_end(pen, beyond_end(land, focus.selected, end), end, team, 0.6 * number_size(land))
  }
}

// The spot on the hedge that this end of the furrow runs into.
fn beyond_end(land: Land, furrow: Furrow, end: End) -> Point {
  heading = furrow.team.heading
  (plot, guess) = match end {
    :a => (furrow.plots[0], heading.back())
    :b => (furrow.plots[furrow.plots.size - 1], heading)
  }

  outward = if land.neighbor(plot, guess) is none { guess } else { guess.back() }
  middle_of(land, plot).plus(0.72 * F64(outward.east), 0.72 * F64(outward.south))
}
