import ./helpers { line, marks }

// This furrow goes along the top of a field three plots wide, and back along the bottom.
fn hairpin(list: [Int]) -> Furrow { Furrow { team: :east_west, plots: [0, 1, 2, 5, 4, 3], list } }

expect hairpin([4]).straighten(marks("#..x..")) == marks("#....x")
expect hairpin([1, 2]).start_in(line("#..##.")) == :a
expect hairpin([2, 1]).start_in(line("#..##.")) == :b
expect hairpin([1, 1]).start_in(line("#..#..")) is none

test "a run continues around the turn" {
  expect hairpin([4]).deduce(marks("......")) == marks("..#..#")
  expect hairpin([4]).deduce(marks("#.....")) == marks("###xx#")
}

test "nothing is deduced from marks that no placement fits" {
  expect hairpin([4]).deduce(marks("..x...")) == marks("..x...")
}

expect standing([2, 1], marks("#....")) == :open
expect standing([2, 1], marks("#.x##")) == :matched
expect standing([2, 1], marks("###..")) == :impossible
expect standing([2, 1], marks(".x.x.")) == :impossible
