import ./helpers { marks, puzzle_from }

const corner = "##.\n#.#\n##~"

test "a field with two answers is refused" { expect puzzle_from("#.\n.#", 2) is none }

test "a field is solved when just its sown plots are sown, with or without crosses" {
  puzzle = puzzle_from(corner, 6) else panic("the field is fair")
  expect puzzle.is_solved(marks("##.#.###."))
  expect puzzle.is_solved(marks("##x#x###."))
  expect not puzzle.is_solved(marks("##.#.##.."))
  expect not puzzle.is_solved(marks("####.###."))
  expect not puzzle.is_solved(marks("........."))
}

test "a plot lies in one furrow of each team" {
  puzzle = puzzle_from(corner, 6) else panic("the field is fair")
  expect puzzle.furrows[puzzle.furrow_through(5, :east_west)].plots == [0, 1, 2, 5, 4, 3]
  expect puzzle.furrows[puzzle.furrow_through(5, :north_south)].plots == [5, 2]
}

test "the oxen set out from either end" {
  land = Land { width: 4, is_soil: [true, true, true, true] }
  lists = List.filled_by(20, seed => survey(land, [true, true, false, true], 4, u64(seed))[0].list)
  expect lists.has([2, 1]) and lists.has([1, 2])
}
