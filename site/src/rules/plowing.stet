// How an ox team covers a field with furrows that double back at the hedges.
import ./land { Land, Step, leads, meets_hedge }

part proofs/plowing

// A team plows each pass along its `heading` or against it, and moves `over` when it turns.
pub table Team | heading: Step              | over: Step {
  east_west    | Step { east: 1, south: 0 } | Step { east: 0, south: 1 }
  north_south  | Step { east: 0, south: 1 } | Step { east: 1, south: 0 }
}

pub fn Team.other(self) -> Team {
  if self == :east_west { :north_south } else { :east_west }
}

// A furrow with more turns than this is hard to follow by eye.
const most_turns = 2

// Whether two plots are side by side in one of the team's passes.
spec fn adjoins(land: Land, team: Team, a: Int, b: Int) -> Bool {
  leads(land, a, team.heading, b) or leads(land, b, team.heading, a)
}

// The row or column that a team's pass through this plot runs along.
spec fn lane(land: Land, team: Team, plot: Int) -> Int {
  if team == :east_west { land.row(plot) } else { land.column(plot) }
}

spec fn heading_back(team: Team) -> Step {
  Step { east: -team.heading.east, south: -team.heading.south }
}

// Whether the team moves over from one plot to the other, with a hedge running along both.
spec fn is_turn(land: Land, team: Team, from: Int, to: Int) -> Bool {
  leads(land, from, team.over, to) and any heading in [team.heading, heading_back(team)] {
    meets_hedge(land, from, heading) and meets_hedge(land, to, heading)
  }
}

// A route keeps to the soil, visits no plot twice, is unbroken, and turns only at a hedge.
pub spec fn is_route(land: Land, team: Team, route: [Int]) -> Bool {
  route.size > 0
    and (every plot in route { land.has_soil(plot) })
    and (every later in 0..route.size {
      every earlier in 0..later { route[earlier] != route[later] }
    })
    and every at in 1..route.size {
      adjoins(land, team, route[at - 1], route[at]) or is_turn(land, team, route[at - 1], route[at])
    }
}

// Each turn moves a route over by one lane.
pub spec fn turn_count(land: Land, team: Team, route: [Int]) -> Int {
  if route.size == 0 { return 0 }
  lane(land, team, route[route.size - 1]) - lane(land, team, route[0])
}

// A single pass is never cut short, even if it's longer than the team's reach.
pub spec fn longest_route(land: Land, reach: Int) -> Int {
  max(reach, max(land.width, land.height()))
}

// The route of each of a team's furrows, from end A to end B. The team doesn't turn into a pass
// that would take its furrow past `reach` plots.
pub fn plow(land: Land, team: Team, reach: Int) -> List<List<Int>> {
  claim every plot: Int {
    result.count(route => route.has(plot)) == Int(land.has_soil(plot))
  }

  claim every route in result { is_route(land, team, route) }

  // No furrow starts or stops in the middle of a pass.
  claim every route in result { has_whole_passes(land, team, route) }
  claim every route in result { turn_count(land, team, route) <= 2 }
  claim every route in result { route.size <= reach or turn_count(land, team, route) == 0 }
  claim every route in result { route.size <= longest_route(land, reach) }

  var routes = List<List<Int>>(), plowed = Set<Int>()
  order = working_order(land, team)
  for at, plot in order {
    invariant is_plowed_by_passes(land, team, plowed)
    invariant every done in order[..at] { plowed.has(done) }
    invariant every other: Int {
      routes.count(route => route.has(other)) == Int(plowed.has(other))
    }

    invariant every other: Int {
      if plowed.has(other) { land.has_soil(other) }
    }

    if plowed.has(plot) { continue }
    pass = land.pass_from(plot, team.heading)

    // It starts at a hedge, since any soil behind it would have been plowed, and this plot with it.
    prove is_pass(land, team.heading, pass)
    proof a_pass_is_a_route(land, team, team.heading, pass, plowed)
    var choices: List<List<Int>> = [
      wind(land, team, pass, team.heading, reach, plowed),
      wind(land, team, pass.reversed(), team.heading.back(), reach, plowed),
    ]

    // Where either hedge would do to turn at, the furrows take turns.
    if routes.size % 2 == 1 { choices.reverse() }
    route = if choices[1].size > choices[0].size { choices[1] } else { choices[0] }
    spec before = plowed
    for count, covered in route {
      invariant every other: Int {
        plowed.has(other) == (before.has(other) or route[..count].has(other))
      }

      _ = plowed.add(covered)
    }

    prove route.has(plot)
    prove every other in route { not before.has(other) }
    routes.push(route)
  }

  routes
}

// The positions in a route of the plots that come just after a turn.
pub fn turns(land: Land, team: Team, route: [Int]) -> List<Int> {
  claim if is_route(land, team, route) { result.size == turn_count(land, team, route) }
  claim if is_route(land, team, route) {
    every at: Int {
      result.has(at) == (1 <= at < route.size and is_turn(land, team, route[at - 1], route[at]))
    }
  }

  var found = List<Int>()
  for at in 1..route.size {
    if land.neighbor(route[at - 1], team.over) == route[at] { found.push(at) }
  }

  found
}

fn working_order(land: Land, team: Team) -> List<Int> {
  claim every plot: Int { result.has(plot) == land.has_soil(plot) }
  claim every at, plot in result {
    every behind in 0..land.size() {
      if leads(land, behind, team.heading, plot) { result[..at].has(behind) }
    }
  }

  if team == :east_west { land.plots() } else { land.plots().sorted_by(plot => land.column(plot)) }
}

// Carries a first pass on around as many turns as the field allows.
fn wind(
  land: Land,
  team: Team,
  first_pass: [Int],
  first_heading: Step,
  reach: Int,
  plowed: Set<Int>,
) -> List<Int> {
  proved require is_heading(team, first_heading) and is_pass(land, first_heading, first_pass)
  proved require is_plowed_by_passes(land, team, plowed) and not plowed.has(first_pass[0])
  claim is_route(land, team, result) and has_whole_passes(land, team, result)
  claim every plot in first_pass { result.has(plot) }
  claim every plot in result { not plowed.has(plot) }
  claim turn_count(land, team, result) <= most_turns
  claim result.size <= reach or turn_count(land, team, result) == 0
  claim result.size <= max(reach, first_pass.size)

  proof a_pass_is_a_route(land, team, first_heading, first_pass, plowed)
  var route: List<Int> = first_pass, heading = first_heading
  for turned in 0..most_turns {
    invariant is_route(land, team, route)
    invariant has_whole_passes(land, team, route)
    invariant is_heading(team, heading) and meets_hedge(land, route[route.size - 1], heading)
    invariant turn_count(land, team, route) == turned
    invariant every plot in route {
      lane(land, team, plot) <= lane(land, team, route[route.size - 1])
    }

    beside = land.neighbor(route[route.size - 1], team.over) else break

    // The hedge has to run along both passes, or the turn would leave a few plots stranded.
    if plowed.has(beside) or land.neighbor(beside, heading) is not none { break }
    heading = heading.back()
    pass = land.pass_from(beside, heading)
    if route.size + pass.size > reach { break }
    proof a_pass_is_a_route(land, team, heading, pass, plowed)
    route.append(pass)
  }

  route
}
