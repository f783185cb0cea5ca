// No plot is plowed twice because a team only ever plows whole passes. So if one plot of a pass is
// still unplowed, all of them are.
part of plowing

spec fn is_heading(team: Team, heading: Step) -> Bool {
  heading == team.heading or heading == heading_back(team)
}

// A pass runs straight from hedge to hedge.
spec fn is_pass(land: Land, heading: Step, pass: [Int]) -> Bool {
  pass.size > 0
    and land.has_soil(pass[0])
    and (every at in 1..pass.size { leads(land, pass[at - 1], heading, pass[at]) })
    and (every plot in 0..land.size() { not leads(land, plot, heading, pass[0]) })
    and meets_hedge(land, pass[pass.size - 1], heading)
}

spec fn has_whole_passes(land: Land, team: Team, plots: [Int]) -> Bool {
  every a in plots {
    every b in 0..land.size() {
      if adjoins(land, team, a, b) { plots.has(b) }
    }
  }
}

spec fn is_plowed_by_passes(land: Land, team: Team, plowed: Set<Int>) -> Bool {
  every a in 0..land.size() {
    every b in 0..land.size() {
      if adjoins(land, team, a, b) { plowed.has(a) == plowed.has(b) }
    }
  }
}

proof fn a_pass_is_a_route(land: Land, team: Team, heading: Step, pass: [Int], plowed: Set<Int>) {
  require is_heading(team, heading) and is_pass(land, heading, pass)
  require is_plowed_by_passes(land, team, plowed)
  claim is_route(land, team, pass)
  claim has_whole_passes(land, team, pass)
  claim pass.size <= max(land.width, land.height())
  claim every plot in pass {
    lane(land, team, plot) == lane(land, team, pass[0]) and plowed.has(plot) == plowed.has(pass[0])
  }

  prove every at in 0..pass.size {
    land.has_soil(pass[at])
      and plowed.has(pass[at]) == plowed.has(pass[0])
      and land.column(pass[at]) == land.column(pass[0]) + at * heading.east
      and land.row(pass[at]) == land.row(pass[0]) + at * heading.south
  }
}
