import random
import ./farm { Place, fields }
import ./helpers { marks, puzzle_from }
import ./placements { placements }

// Furrow 0 is the whole row, which lies as ###.# or as #.###. Furrows 1 to 5 are its plots.
fn in_one_row(picture: Str, noted: End?) -> SmallHint? {
  puzzle = puzzle_from("###.#", 1) else panic("the field is fair")
  var work = Work { ..Work(puzzle), marks: marks(picture) }
  work.starts[0] = noted
  small_hint(puzzle, work, 0)
}

test "it marks the decided plot that's nearest the noted start, or else nearest A" {
  expect in_one_row(".....", none)
    == SmallHint { furrow: 0, start: none, ways: 2, plot: 0, marks: marks("#....") }
  expect in_one_row(".....", :b)
    == SmallHint { furrow: 0, start: :b, ways: 1, plot: 4, marks: marks("....#") }
}

test "it passes over a plot that only the note would settle, whether the note is right or wrong" {
  noted = each(End.a, End.b)
  expect in_one_row("#...#", noted)?.marks == marks("#.#.#")
  expect in_one_row("#.#.#", noted)
    == SmallHint { furrow: 2, start: none, ways: 1, plot: 1, marks: marks("###.#") }
}

expect in_one_row(".x...", none) is none
expect in_one_row("###x#", none) is none

// Counts from the placements themselves. It walks in from the start, past any plot that one of the
// other end's placements disputes.
fn slow_small_hint_in(puzzle: Puzzle, work: Work, index: Int) -> SmallHint? {
  furrow = puzzle.furrows[index]
  found = placements(furrow.list, furrow.straighten(work.marks))
  both = found.from_a + found.from_b
  var start: End? = none, lines = both
  for (end, its_own) in [(End.a, found.from_a), (End.b, found.from_b)] {
    if work.starts[index] == end and its_own.size > 0 {
      start = end
      lines = its_own
    }
  }

  for distance in 0..furrow.plots.size {
    at = if start == :b { furrow.plots.size - 1 - distance } else { distance }
    (plot, is_sown) = (furrow.plots[at], lines[0][at])
    if work.marks[plot] != :blank or both.any(line => line[at] != is_sown) { continue }
    var after = copy work.marks
    after[plot] = if is_sown { :sown } else { :bare }
    return SmallHint { furrow: index, start, ways: Set.of(lines).size, plot, marks: after }
  }

  none
}

test "small hints solve every field as the slow model does, whatever is selected or noted" {
  index = each(0..fields.size)
  puzzle = Place.farm(index).puzzle()
  var work = Work(puzzle), dice = random.new(u64(index))
  while not puzzle.is_solved(work.marks) {
    for edit start in work.starts { start = End.all.get(dice.below(3)) }
    selected = dice.below(puzzle.furrows.size)
    given = small_hint(puzzle, work, selected) else panic("there's always a small hint")
    if slow_small_hint_in(puzzle, work, selected) is none {
      expect given.furrow == nudge(puzzle, work.marks)?.furrow
    } else {
      expect given.furrow == selected
    }

    expect given == slow_small_hint_in(puzzle, work, given.furrow)
    work.marks = given.marks
  }
}
