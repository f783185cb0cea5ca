// A field that's been plowed and sown, and is fair to set as a puzzle.
import random
import ./furrows { Furrow, deduce_all, solves, sown_along }
import ./land { Land }
import ./placements { Mark, sown_plots }
import ./plowing { Team, plow }
import ./runs { End, matches, obeys, reading, run_lengths }

pub type Puzzle {
  pub readonly land: Land,
  pub readonly furrows: List<Furrow>,
  pub readonly sowing: List<Bool>,
}
  claim @sowing.size == @land.size()
  claim every furrow in @furrows { furrow.lies_within(@sowing.size) }
  // The sowing matches every list, and no other way to sow the soil does.
  claim solves(@sowing, @furrows)
  claim every other: List<Bool> {
    if other.size == @sowing.size and solves(other, @furrows) {
      every plot in 0..other.size {
        if @land.is_soil[plot] { other[plot] == @sowing[plot] }
      }
    }
  }

// The result is none if the field can't be worked out without a guess. The seed chooses the end
// that each list is written from.
pub fn Puzzle.of(land: Land, sowing: [Bool], reach: Int, seed: u64) -> Puzzle? {
  require sowing.size == land.size()

  furrows = survey(land, sowing, reach, seed)
  deduced = deduce_all(furrows, sowing.size)
  for plot, is_soil in land.is_soil {
    if is_soil and deduced[plot] == :blank { return none }
  }

  Puzzle { land, furrows, sowing }
}

// Plows the land with both teams, and writes down each furrow's list.
pub fn survey(land: Land, sowing: [Bool], reach: Int, seed: u64) -> List<Furrow> {
  claim every furrow in result { furrow.lies_within(sowing.size) }
  claim solves(sowing, result)

  var furrows = List<Furrow>(), dice = random.new(seed)
  for team in Team.all {
    for route in plow(land, team, reach) {
      furrows.push(listed(team, route, sowing, if dice.chance(0.5) { :a } else { :b }))
    }
  }

  furrows
}

fn listed(team: Team, plots: [Int], sowing: [Bool], start: End) -> Furrow {
  require plots.all(plot => 0 <= plot < sowing.size)
  claim result.lies_within(sowing.size) and obeys(sown_along(result, sowing), result.list)

  Furrow { team, plots, list: reading(run_lengths(plots.map(plot => sowing[plot])), start) }
}

pub fn Puzzle.is_solved(self, marks: [Mark]) -> Bool {
  require marks.size == @sowing.size
  claim result == solves(marks.map(mark => mark == :sown), @furrows)

  sown = sown_plots(marks)
  @furrows.all(furrow => matches(furrow.straighten(sown), furrow.list))
}

// The position in `furrows` of the one that a team plowed through this plot.
pub fn Puzzle.furrow_through(self, plot: Int, team: Team) -> Int {
  @furrows.find_where(furrow => furrow.team == team and furrow.plots.has(plot))
    else panic("both teams plow every plot of soil")
}
