import ./helpers { line, marks }
import ./runs { matches, run_lengths }

test "a list is laid from both ends" {
  found = placements([2, 1], marks("....."))
  expect found.from_a.sorted() == [line(".##.#"), line("##..#"), line("##.#.")]
  expect found.from_b.sorted() == [line(".#.##"), line("#..##"), line("#.##.")]
}

test "while both directions remain, a plot that only one of them needs stays blank" {
  // From A the furrow is ###.#, and from B it's #.###.
  expect agreed_marks([3, 1], marks(".....")) == marks("#.#.#")
}

test "a mark that rules out one direction leaves the other to decide" {
  expect agreed_marks([3, 1], marks(".#...")) == marks("###x#")
  expect agreed_marks([3, 1], marks(".x...")) == marks("#x###")
  expect placements([3, 1], marks(".x...")).from_a == []
}

expect agreed_marks([], marks("...")) == marks("xxx")
expect agreed_marks([], marks("")) == marks("")
expect agreed_marks([1], marks("...")) == marks("...")
expect agreed_marks([2, 2], marks("....")) is none
expect agreed_marks([2], marks("#x#")) is none
expect agreed_marks([0], marks("...")) is none

// Tries every way to sow the furrow.
fn slow_placements(list: [Int], known: [Mark]) -> List<List<Bool>> {
  lines = List.filled_by(1 << known.size, bits => {
    List.filled_by(known.size, at => ((bits >> at) & 1) == 1)
  })

  lines.filter(plots => {
    kept = List.filled_by(known.size, at => known[at].allows(plots[at]))
    matches(plots, list) and not kept.has(false)
  })
}

type ShortFurrow = List<(Bool, Mark)> where it.size <= 9

test "the search finds what trying everything finds" (furrow: ShortFurrow) {
  list = run_lengths(furrow.map(plot => plot.0))
  known = furrow.map(plot => plot.1)
  found = placements(list, known)

  // A list that reads the same both ways has the same placements from each end.
  lines = if list == list.reversed() { found.from_a } else { found.from_a + found.from_b }
  expect lines.sorted() == slow_placements(list, known).sorted()
}
