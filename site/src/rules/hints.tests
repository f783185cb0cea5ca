import ./helpers { marks, puzzle_from }

// Furrow 0 is the whole row, and furrows 1 to 5 are its plots, one each.
fn one_row() -> Puzzle { puzzle_from("###.#", 1) else panic("the field is fair") }

test "a hint keeps to what both directions agree on, although the puzzle knows the true one" {
  expect hint(one_row(), marks("....."), 0) == :forced(0, marks("#.#.#"))
}

test "once the marks rule out one direction, a hint uses the other" {
  expect hint(one_row(), marks("...x."), 0) == :forced(0, marks("###x#"))
}

test "a hint prefers the selected furrow, and moves on if that has nothing to give" {
  expect hint(one_row(), marks("....."), 4) == :forced(4, marks("...x."))
  expect hint(one_row(), marks("#.#.#"), 0) == :forced(2, marks("###.#"))
  expect hint(one_row(), marks("#...."), 1) == :forced(0, marks("#.#.#"))
}

test "a hint builds nothing on a wrong mark, even one that the furrow's list allows" {
  expect hint(one_row(), marks(".x..."), 0) == :wrong_mark(0)
  expect wrong_plots(one_row(), marks("#x.#.")) == [1, 3]
}

expect hint(one_row(), marks("###x#"), 0) is none
