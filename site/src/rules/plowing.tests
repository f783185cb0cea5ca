import ./land { read_map }

fn routes(map: Str, team: Team, reach: Int) -> List<List<Int>> {
  plow(read_map(map).0, team, reach)
}

test "a furrow doubles back at the hedge" {
  expect routes("...\n...", :east_west, 6) == [[0, 1, 2, 5, 4, 3]]
  expect routes("...\n...", :north_south, 6) == [[0, 3, 4, 1, 2, 5]]
}

test "a furrow ends where another pass would be too long" {
  expect routes("...\n...", :east_west, 5) == [[0, 1, 2], [5, 4, 3]]
}

test "a furrow ends after its second turn, however short it is" {
  expect routes("..\n..\n..\n..", :east_west, 20) == [[0, 1, 3, 2, 4, 5], [7, 6]]
}

test "a team turns at the hedge that runs along both passes" {
  expect routes("..~\n...", :east_west, 9) == [[1, 0, 3, 4, 5]]
}

test "a hedge across a row splits it between two furrows" {
  expect routes(".~.\n.~.", :east_west, 9) == [[0, 3], [2, 5]]
}

expect turns(read_map("...\n...").0, :north_south, [0, 3, 4, 1, 2, 5]) == [2, 4]

type Reach = Int where 1 <= it <= 20

fn land_from_bits(bits: u32) -> Land {
  Land { width: 6, is_soil: List.filled_by(30, plot => ((bits >> plot) & 1) == 0) }
}

test "each team plows every plot once" (bits: u32, team: Team, reach: Reach) {
  land = land_from_bits(bits)
  expect plow(land, team, reach).flat_map(route => route).sorted() == land.plots()
}

test "a furrow is unbroken, and only turns at a hedge" (bits: u32, team: Team, reach: Reach) {
  land = land_from_bits(bits)
  headings: List<Step> = [team.heading, team.heading.back()]
  for route in plow(land, team, reach) {
    for at in 1..route.size {
      (from, to) = (route[at - 1], route[at])
      if headings.any(heading => land.neighbor(from, heading) == to) { continue }
      expect land.neighbor(from, team.over) == to
      expect headings.any(heading => {
        land.neighbor(from, heading) is none and land.neighbor(to, heading) is none
      })
    }
  }
}

test "a furrow turns at most twice, and never past its reach" (
  bits: u32,
  team: Team,
  reach: Reach,
) {
  for route in plow(land_from_bits(bits), team, reach) {
    lanes = Set.of(route.map(plot => if team == :east_west { plot / 6 } else { plot % 6 }))
    expect lanes.size <= 3
    expect route.size <= reach or lanes.size == 1
  }
}
