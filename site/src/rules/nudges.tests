import ./farm { Place, fields }
import ./helpers { marks, puzzle_from }
import ./placements { placements }
import ./work { Work }

// With so short a reach, each row and each column is a furrow, and the rows come first.
fn nudge_in(map: Str, picture: Str) -> Nudge? {
  nudge(puzzle_from(map, 1) else panic("the field is fair"), marks(picture))
}

test "fewer ways count for more than more plots" {
  expect nudge_in("###.#", ".....") == Nudge { furrow: 1, ways: 1, plots: 1 }
}

test "ties go to more plots, then east–west, then north, then west" {
  expect nudge_in("##\n##\n##", "......") == Nudge { furrow: 3, ways: 1, plots: 3 }
  expect nudge_in("##\n##", "#...") == Nudge { furrow: 1, ways: 1, plots: 2 }
  expect nudge_in("##\n##", "....") == Nudge { furrow: 0, ways: 1, plots: 2 }
  expect nudge_in("###.#", "#....") == Nudge { furrow: 2, ways: 1, plots: 1 }

  // The middle column is further west than the last, but its end A is in the south.
  expect nudge_in("###\n###\n###", "#..#..#..") == Nudge { furrow: 5, ways: 1, plots: 3 }
}

expect nudge_in("###.#", "###x#") is none

// Counts from the placements themselves, and sorts by each rule in turn, from the weakest.
fn slow_nudge(puzzle: Puzzle, known: [Mark]) -> Nudge? {
  var found = List<(Furrow, Nudge)>()
  for index, furrow in puzzle.furrows {
    both = placements(furrow.list, furrow.straighten(known))
    lines = Set.of(both.from_a + both.from_b)
    var plots = 0
    for at, plot in furrow.plots {
      sown = lines.count(line => line[at])
      if known[plot] == :blank and (sown == 0 or sown == lines.size) { plots += 1 }
    }

    if plots > 0 {
      found.push((furrow, Nudge { furrow: index, ways: lines.size, plots }))
    }
  }

  found.sort_by(((furrow, _)) => puzzle.land.column(furrow.plots[0]))
  found.sort_by(((furrow, _)) => puzzle.land.row(furrow.plots[0]))
  found.sort_by(((furrow, _)) => if furrow.team == :east_west { 0 } else { 1 })
  found.sort_by(((_, given)) => -given.plots)
  found.sort_by(((_, given)) => given.ways)
  (try found.first()).1
}

test "nudges lead through every field, and each is borne out by the hint after it" {
  puzzle = Place.farm(each(0..fields.size)).puzzle()
  var known = Work(puzzle).marks
  while not puzzle.is_solved(known) {
    given = nudge(puzzle, known) else panic("there's always a nudge")
    expect given == slow_nudge(puzzle, known)
    some(:forced(index, hinted)) = hint(puzzle, known, given.furrow) else panic("no mark is wrong")
    expect index == given.furrow
    expect puzzle.furrows[index].plots.count(plot => hinted[plot] != known[plot]) == given.plots
    known = hinted
  }
}
