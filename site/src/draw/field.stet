// The parts of a field that change as it's played.
import ../rules/placements { Mark }
import ../rules/plowing { Team }
import ../rules/puzzle { Puzzle }
import ../rules/furrows { Furrow }
import ./geometry { Point, middle_of }
import ./pen { Pen }
import ./plots { draw_marks, draw_ridge }

pub fn route_of(puzzle: Puzzle, furrow: Furrow) -> List<Point> {
  furrow.plots.map(plot => middle_of(puzzle.land, plot))
}

pub fn draw_furrows(pen: Pen, puzzle: Puzzle, team: Team, marks: [Mark]) {
  for furrow in puzzle.furrows {
    if furrow.team != team { continue }
    route = route_of(puzzle, furrow)
    draw_ridge(pen, route)
    draw_marks(pen, route, furrow.straighten(marks))
  }
}
