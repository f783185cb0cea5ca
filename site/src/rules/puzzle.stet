// A field that's been plowed and sown, and is fair to set as a puzzle.
import random
import ./furrows { Furrow, deduce_all, is_stuck, solves, sown_along }
import ./land { Land }
import ./placements { Mark, fits, sown_plots }
import ./plowing { Team, is_route, longest_route, plow, turn_count }
import ./runs { End, matches, obeys, reading, run_lengths }

pub type Puzzle {
  pub readonly land: Land,
  pub readonly furrows: List<Furrow>,
  pub readonly sowing: List<Bool>,
}
  claim @sowing.size == @land.size()
  claim every furrow in @furrows { furrow.lies_within(@sowing.size) }
  // Each plot of soil lies in just one furrow of each team, and no other plot lies in any.
  claim cover_the_soil_once(@furrows, @land)
  claim every furrow in @furrows { is_well_plowed(@land, furrow) }
  // The sowing matches every list, and no other way to sow the soil does.
  claim solves(@sowing, @furrows)
  claim every other: List<Bool> {
    if other.size == @sowing.size and solves(other, @furrows) {
      every plot in 0..other.size {
        if @land.is_soil[plot] { other[plot] == @sowing[plot] }
      }
    }
  }
  // It never takes a guess. If the marks are right and any soil is blank, a furrow decides a plot.
  claim every marks: List<Mark> {
    if fits(@sowing, marks) and is_stuck(@furrows, marks) { is_all_marked(@land, marks) }
  }

pub spec fn is_all_marked(land: Land, marks: [Mark]) -> Bool {
  every plot, mark in marks {
    if land.has_soil(plot) { mark != :blank }
  }
}

pub spec fn keeps_to_soil(land: Land, marks: [Mark]) -> Bool {
  every plot, mark in marks {
    if mark != :blank { land.has_soil(plot) }
  }
}

pub spec fn is_well_plowed(land: Land, furrow: Furrow) -> Bool {
  is_route(land, furrow.team, furrow.plots) and turn_count(land, furrow.team, furrow.plots) <= 2
}

pub spec fn cover_the_soil_once(furrows: [Furrow], land: Land) -> Bool {
  every team: Team {
    every plot: Int {
      furrows_through(furrows, plot, team) == Int(land.has_soil(plot))
    }
  }
}

pub spec fn furrows_through(furrows: [Furrow], plot: Int, team: Team) -> Int {
  furrows.count(furrow => furrow.team == team and furrow.plots.has(plot))
}

// The result is none if the field can't be worked out without a guess. The seed chooses the end
// that each list is written from.
pub fn Puzzle.of(land: Land, sowing: [Bool], reach: Int, seed: u64) -> Puzzle? {
  require sowing.size == land.size()
  claim if result is some(puzzle) { puzzle.land == land and puzzle.sowing == sowing }
  claim if result is some(puzzle) {
    every furrow in puzzle.furrows { furrow.plots.size <= longest_route(land, reach) }
  }

  claim if result is none {
    any marks: List<Mark> {
      fits(sowing, marks)
        and is_stuck(survey(land, sowing, reach, seed), marks)
        and not is_all_marked(land, marks)
    }
  }

  furrows = survey(land, sowing, reach, seed)
  deduced = deduce_all(furrows, sowing.size)
  for plot, is_soil in land.is_soil {
    if is_soil and deduced[plot] == :blank { return none }
  }

  Puzzle { land, furrows, sowing }
}

// Plows the land with both teams, and writes down each furrow's list.
pub fn survey(land: Land, sowing: [Bool], reach: Int, seed: u64) -> List<Furrow> {
  claim every furrow in result { furrow.lies_within(sowing.size) }
  claim solves(sowing, result)
  claim cover_the_soil_once(result, land)
  claim every furrow in result {
    is_well_plowed(land, furrow) and furrow.plots.size <= longest_route(land, reach)
  }

  var furrows = List<Furrow>(), dice = random.new(seed)
  for teams_done, team in Team.all {
    invariant every furrow in furrows {
      is_well_plowed(land, furrow) and furrow.plots.size <= longest_route(land, reach)
    }

    invariant every other: Team {
      every plot: Int {
        furrows_through(furrows, plot, other)
          == Int(Int(other) < teams_done and land.has_soil(plot))
      }
    }

    spec earlier = furrows
    routes = plow(land, team, reach)
    for at, route in routes {
      invariant every furrow in furrows {
        is_well_plowed(land, furrow) and furrow.plots.size <= longest_route(land, reach)
      }

      invariant every other: Team {
        every plot: Int {
          furrows_through(furrows, plot, other)
            == if other == team {
              routes[..at].count(done => done.has(plot))
            } else {
              furrows_through(earlier, plot, other)
            }
        }
      }

      furrows.push(listed(team, route, sowing, if dice.chance(0.5) { :a } else { :b }))
    }
  }

  furrows
}

fn listed(team: Team, plots: [Int], sowing: [Bool], start: End) -> Furrow {
  require plots.all(plot => 0 <= plot < sowing.size)
  claim result.lies_within(sowing.size) and obeys(sown_along(result, sowing), result.list)

  Furrow { team, plots, list: reading(run_lengths(plots.map(plot => sowing[plot])), start) }
}

pub fn Puzzle.is_solved(self, marks: [Mark]) -> Bool {
  require marks.size == @sowing.size
  claim result == solves(marks.map(mark => mark == :sown), @furrows)

  sown = sown_plots(marks)
  @furrows.all(furrow => matches(furrow.straighten(sown), furrow.list))
}

// The position in `furrows` of the one that a team plowed through this plot.
pub fn Puzzle.furrow_through(self, plot: Int, team: Team) -> Int {
  require @land.has_soil(plot)
  claim never panics
  claim @furrows[result].team == team and @furrows[result].plots.has(plot)

  prove furrows_through(@furrows, plot, team) == 1
  @furrows.find_where(furrow => furrow.team == team and furrow.plots.has(plot))
    else panic("both teams plow every plot of soil")
}
