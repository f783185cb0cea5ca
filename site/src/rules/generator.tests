import ./helpers { is_solved_by_hints, puzzle_from }

test "a seed always gives the same field, and the next seed gives another" {
  expect generate(:meadow, 5) == generate(:meadow, 5)
  expect generate(:meadow, 5) != generate(:meadow, 6)
}

test "hints alone finish a generated field, whose furrows turn and whose lists fit their signs" {
  acreage = each(Acreage.croft, Acreage.meadow, Acreage.estate)
  puzzle = generate(acreage, each(0..25))
  expect is_solved_by_hints(puzzle)
  expect puzzle.furrows.any(furrow => furrow.plots.size > acreage.side)
  expect puzzle.furrows.all(furrow => furrow.plots.size <= 20 and furrow.list.size <= 5)
}

// Each plot is a furrow of its own, with one placement from each end.
expect puzzle_from("###.#", 1).map(puzzle => effort(puzzle)) == 2

test "a seed whose first land has no good sowing still gives a field" {
  expect is_solved_by_hints(generate(:croft, each(56, 70, 168)))
}
