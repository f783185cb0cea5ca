// How an ox team covers a field with furrows that double back at the hedges.
import ./land { Land, Step }

// A team plows each pass along its `heading` or against it, and moves `over` when it turns.
pub table Team | heading: Step              | over: Step {
  east_west    | Step { east: 1, south: 0 } | Step { east: 0, south: 1 }
  north_south  | Step { east: 0, south: 1 } | Step { east: 1, south: 0 }
}

pub fn Team.other(self) -> Team {
  if self == :east_west { :north_south } else { :east_west }
}

// A furrow with more turns than this is hard to follow by eye.
const most_turns = 2

// The route of each of a team's furrows, from end A to end B. The team doesn't turn into a pass
// that would take its furrow past `reach` plots.
pub fn plow(land: Land, team: Team, reach: Int) -> List<List<Int>> {
  var routes = List<List<Int>>(), plowed = Set<Int>()
  for plot in working_order(land, team) {
    if plowed.has(plot) { continue }
    pass = land.pass_from(plot, team.heading)
    var choices: List<List<Int>> = [
      wind(land, pass, team.heading, team.over, reach, plowed),
      wind(land, pass.reversed(), team.heading.back(), team.over, reach, plowed),
    ]

    // Where either hedge would do to turn at, the furrows take turns.
    if routes.size % 2 == 1 { choices.reverse() }
    route = if choices[1].size > choices[0].size { choices[1] } else { choices[0] }
    for covered in route { _ = plowed.add(covered) }
    routes.push(route)
  }

  routes
}

// The positions in a route of the plots that come just after a turn.
pub fn turns(land: Land, team: Team, route: [Int]) -> List<Int> {
  var found = List<Int>()
  for at in 1..route.size {
    if land.neighbor(route[at - 1], team.over) == route[at] { found.push(at) }
  }

  found
}

fn working_order(land: Land, team: Team) -> List<Int> {
  if team == :east_west { land.plots() } else { land.plots().sorted_by(plot => land.column(plot)) }
}

// Carries a first pass on around as many turns as the field allows.
fn wind(
  land: Land,
  first_pass: [Int],
  first_heading: Step,
  over: Step,
  reach: Int,
  plowed: Set<Int>,
) -> List<Int> {
  var route: List<Int> = first_pass, heading = first_heading
  for _ in 0..most_turns {
    beside = land.neighbor(route[route.size - 1], over) else break

    // The hedge has to run along both passes, or the turn would leave a few plots stranded.
    if plowed.has(beside) or land.neighbor(beside, heading) is not none { break }
    heading = heading.back()
    pass = land.pass_from(beside, heading)
    if route.size + pass.size > reach { break }
    route.append(pass)
  }

  route
}
