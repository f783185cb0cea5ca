import ./helpers { line }

expect run_lengths(line("")) == []
expect run_lengths(line("...")) == []
expect run_lengths(line("###.#..##")) == [3, 1, 2]

test "a list matches from either end, but in no other order" {
  expect matches(line("###.#..##"), [3, 1, 2])
  expect matches(line("###.#..##"), [2, 1, 3])
  expect not matches(line("###.#..##"), [1, 3, 2])
  expect not matches_from(line("###.#..##"), [2, 1, 3], :a)
}

test "runs need a gap, and none may be missing or extra" {
  expect not matches(line("#####."), [3, 2])
  expect not matches(line("###..."), [3, 2])
  expect not matches(line("###.##.#"), [3, 2])
}

test "the runs are what's left when a line is split at its gaps" (plots: List<Bool>) {
  picture = plots.map(is_sown => if is_sown { "#" } else { " " }).join("")
  expect run_lengths(plots) == picture.words().list().map(word => Int(word.size))
}
