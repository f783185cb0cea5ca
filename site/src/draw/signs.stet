// Where each furrow's list stands: outside the hedge, in line with the furrow's passes.
import ../rules/furrows { Furrow }
import ../rules/land { Land }
import ../rules/plowing { Team }
import ../rules/puzzle { Puzzle }
import ./geometry { Area, Point }

// A track leads from the board to its gate, on the edge of the soil.
pub data Sign { board: Area, gate: Point }

const hedge_room = 0.66

// A wide field has small plots, so its numbers take more of a plot to stay legible.
pub fn number_size(land: Land) -> F64 { 0.22 + 0.026 * F64(land.width) }

pub fn hedged_area(land: Land) -> Area {
  Area {
    left: -hedge_room,
    top: -hedge_room,
    width: F64(land.width) + 2.0 * hedge_room,
    height: F64(land.height()) + 2.0 * hedge_room,
  }
}

// The field, its hedges and all of its signs.
pub fn whole_scene(puzzle: Puzzle) -> Area {
  var scene = hedged_area(puzzle.land)
  for furrow in puzzle.furrows { scene = scene.joined(sign_for(puzzle.land, furrow).board) }
  scene
}

// A sign stands to the west or north, unless other furrows are in the way on that side.
pub fn sign_for(land: Land, furrow: Furrow) -> Sign {
  near_ends = outermost(land, furrow, is_near: true)
  is_near = not near_ends.is_empty()
  ends = if is_near { near_ends } else { outermost(land, furrow, is_near: false) }
  depths = ends.map(end => end.along).sorted()
  across = F64(ends.sum(end => end.across)) / F64(ends.size) + 0.5
  gate = F64(if is_near { depths[0] } else { depths[depths.size - 1] + 1 })

  length = (F64(furrow.list.size) + 0.7) * number_size(land)
  breadth = 1.5 * number_size(land)
  far_edge = if furrow.team == :east_west { land.width } else { land.height() }
  start = if is_near { -hedge_room - length } else { F64(far_edge) + hedge_room }
  side = across - breadth / 2.0
  match furrow.team {
    :east_west => Sign {
      board: Area { left: start, top: side, width: length, height: breadth },
      gate: Point(gate, across),
    }
    :north_south => Sign {
      board: Area { left: side, top: start, width: breadth, height: length },
      gate: Point(across, gate),
    }
  }
}

// A plot's position as one team sees it, so that the same code serves both.
data Position { along: Int, across: Int }

fn position(land: Land, team: Team, plot: Int) -> Position {
  match team {
    :east_west => Position { along: land.column(plot), across: land.row(plot) }
    :north_south => Position { along: land.row(plot), across: land.column(plot) }
  }
}

// The furrow's plots that have no soil between them and the near side, or the far side.
fn outermost(land: Land, furrow: Furrow, is_near: Bool) -> List<Position> {
  soil = land.plots().map(plot => position(land, furrow.team, plot))
  furrow.plots.map(plot => position(land, furrow.team, plot)).filter(end => {
    not soil.any(
      other => other != end and other.across == end.across and (other.along < end.along) == is_near
    )
  })
}
