// Which furrow the player is looking at. It's the one that the chosen team plowed through the
// cursor.
import ./game
import ./rules/land { Step }
import ./rules/plowing { Team }

pub var team = Team.east_west
var last_chosen = 0
var hovered: Int? = none

// The plot that was last chosen may have been in another field, and be a hedge in this one.
live soil = game.puzzle.land.plots()
pub live cursor = if @soil.has(@last_chosen) { @last_chosen } else { @soil[0] }
pub live pointed = if @hovered is some(plot) and @soil.has(plot) { plot } else { @cursor }

// These two are positions in the puzzle's furrows.
pub live selected = game.puzzle.furrow_through(@cursor, @team)
pub live crossing = game.puzzle.furrow_through(@pointed, @team.other())

pub live furrow = game.puzzle.furrows[@selected]

pub fn choose_team(chosen: Team) { @team = chosen }
pub fn hover(plot: Int?) { @hovered = plot }

pub fn move_to(plot: Int) {
  @last_chosen = plot
  @hovered = none
}

pub fn move_by(step: Step) {
  if game.puzzle.land.next_soil(@cursor, step) is some(plot) { move_to(plot) }
}

// Moves the cursor toward end B of the selected furrow, or toward A if the distance is negative.
pub fn move_along(distance: Int) {
  at = @furrow.plots.find(@cursor) else panic("the selected furrow runs through the cursor")
  if @furrow.plots.get(at + distance) is some(plot) { move_to(plot) }
}

pub fn select(index: Int) {
  chosen = game.puzzle.furrows[index]
  @team = chosen.team
  if not chosen.plots.has(@cursor) { move_to(chosen.plots[0]) }
}
