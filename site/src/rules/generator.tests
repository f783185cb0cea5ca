import ./helpers { is_solved_by_hints, puzzle_from }
import ./runs { End }

test "a seed always gives the same field, and the next seed gives another" {
  expect generate(:meadow, 5) == generate(:meadow, 5)
  expect generate(:meadow, 5) != generate(:meadow, 6)
}

test "hints alone finish a generated field, whose furrows turn and whose lists fit their signs" {
  acreage = each(Acreage.croft, Acreage.meadow, Acreage.estate)
  puzzle = generate(acreage, each(0..25))
  expect is_solved_by_hints(puzzle)
  expect puzzle.furrows.any(furrow => furrow.plots.size > acreage.side)
  expect puzzle.furrows.all(furrow => furrow.plots.size <= 20 and furrow.list.size <= 5)
}

// Each plot is a furrow of its own, with one placement from each end.
expect puzzle_from("###.#", 1).map(puzzle => effort(puzzle)) == 2

test "a seed whose first land has no good sowing still gives a field" {
  expect is_solved_by_hints(generate(:croft, each(56, 70, 168)))
}

fn first_fields(acreage: Acreage) -> List<Puzzle> {
  List.filled_by(40, index => generate(acreage, index + 1))
}

test "a furrow's position doesn't give away the end that its list is written from" {
  starts = first_fields(each(Acreage.all))
    .map(puzzle => { puzzle.furrows.map(furrow => furrow.start_in(puzzle.sowing)) })

  // Even a croft has six furrows.
  for position in 0..6 {
    ends = starts.filter_map(field => field[position])
    for end in End.all { expect 4 * ends.count(other => other == end) > ends.size }
  }
}

test "three lists in four have a direction to deduce" (acreage: Acreage, seed: u16) {
  puzzle = generate(acreage, seed)
  directed = puzzle.furrows.count(furrow => furrow.start_in(puzzle.sowing) is not none)
  expect 4 * directed >= 3 * puzzle.furrows.size
}

fn are_good(lists: [List<Int>]) -> Bool {
  has_good_lists(lists.map(list => Furrow { team: :east_west, plots: [], list }))
}

test "one list in four may read the same both ways, and no more" {
  expect are_good([[1, 2, 1], [1, 2], [2, 1], [1, 1, 2]])
  expect not are_good([[1, 2, 1], [1, 2], [2, 1]])
  expect not are_good([[1, 2, 1], [3], [2, 1], [1, 1, 2]])
}

test "a list has from one to five runs" {
  expect are_good([[1, 1, 1, 1, 2]])
  expect not are_good([[1, 1, 1, 1, 1, 2]])
  expect not are_good([[], [1, 2], [2, 1], [1, 1, 2]])
}

// Few seeds come near the limit. The first fair fields of these have efforts of 26, 70 and 108.
test "a field that's too hard for its size is passed over" {
  expect effort(generate(:croft, 914)) <= 24
  expect effort(generate(:meadow, 160)) <= 48
  expect effort(generate(:estate, 174)) <= 96
}
