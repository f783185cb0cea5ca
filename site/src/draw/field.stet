// The parts of a field that change as it's played.
import ../rules/furrows { Furrow }
import ../rules/land { Land }
import ../rules/placements { Mark }
import ../rules/plowing { Team }
import ../rules/puzzle { Puzzle }
import ../rules/runs { End }
import ../rules/ways { Way }
import ./geometry { Point, middle_of }
import ./harvest { Harvest }
import ./ox { draw_ox }
import ./pen { Pen }
import ./plots {
  draw_cursor, draw_end, draw_marks, draw_ridge, draw_ring, draw_selected_ridge, draw_way,
  team_glow,
}
import ./signs { number_size }

// `crossing` is the other team's furrow through the plot that's pointed at.
pub data Focus { selected: Furrow, crossing: Furrow, pointed: Int, ringed: List<Int>, way: Way? }

pub fn route_of(land: Land, furrow: Furrow) -> List<Point> {
  furrow.plots.map(plot => middle_of(land, plot))
}

// Two teams' ridges at once would only make a grid, so just the selected furrow's team is shown.
pub fn draw_field(pen: Pen, puzzle: Puzzle, marks: [Mark], focus: Focus) {
  (land, team) = (puzzle.land, focus.selected.team)
  shown = puzzle.furrows.filter(furrow => furrow.team == team)
  for furrow in shown { draw_ridge(pen, route_of(land, furrow)) }
  draw_selected_ridge(pen, route_of(land, focus.selected), team)
  if focus.way is some(way) { draw_way(pen, route_of(land, focus.selected), way) }

  crossing = route_of(land, focus.crossing)
  pen.line(crossing, 0.42, "{team_glow(team.other())}40")
  pen.dotted_line(crossing, 0.06, team_glow(team.other()))

  for furrow in shown {
    draw_marks(pen, route_of(land, furrow), furrow.straighten(marks))
  }

  for plot in focus.ringed { draw_ring(pen, middle_of(land, plot)) }
  draw_cursor(pen, middle_of(land, focus.pointed), "#ffffff")
}

pub fn draw_sprouted_field(pen: Pen, puzzle: Puzzle, team: Team, harvest: Harvest) {
  shown = puzzle.furrows.filter(furrow => furrow.team == team)
  for furrow in shown {
    harvest.draw_soil(pen, furrow, route_of(puzzle.land, furrow))
  }

  for furrow in shown {
    harvest.draw_growth(pen, furrow, route_of(puzzle.land, furrow))
  }
}

// An ox stands at each end that's been noted as a start, and the selected furrow's ends are
// lettered.
pub fn draw_ends(pen: Pen, puzzle: Puzzle, starts: [End?], selected: Furrow) {
  (land, team) = (puzzle.land, selected.team)
  for index, furrow in puzzle.furrows {
    if furrow.team != team { continue }
    for end in End.all {
      spot = beyond_end(land, furrow, end)
      if starts[index] == end {
        facing = spot.angle_to(middle_of(land, furrow.plot_at(end)))
        pen.placed(spot, facing, 0.8, () => draw_ox(pen, team))
      } else if furrow == selected {
        draw_end(pen, spot, end, team, 0.6 * number_size(land))
      }
    }
  }
}

// The spot on the hedge that this end of the furrow runs into.
fn beyond_end(land: Land, furrow: Furrow, end: End) -> Point {
  heading = furrow.team.heading
  plot = furrow.plot_at(end)

  // A pass of one plot has a hedge on both sides, and then A takes one side and B the other.
  guess = if end == :a { heading.back() } else { heading }
  outward = if land.neighbor(plot, guess) is none { guess } else { guess.back() }
  middle_of(land, plot).plus(0.72 * F64(outward.east), 0.72 * F64(outward.south))
}
