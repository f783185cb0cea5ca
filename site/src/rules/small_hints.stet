// A small hint marks one plot, and leaves the rest to the player.
import ./furrows { decides, decides_any, forces, solves }
import ./hints { wrong_plots }
import ./nudges { nudge }
import ./placements { Mark, fits }
import ./puzzle { Puzzle, keeps_to_soil }
import ./runs { End }
import ./ways { all_ways, narrowed }
import ./work { Work }

pub data SmallHint {
  furrow: Int,  // This is its position in the puzzle.
  start: End?,  // This is its noted start, if that leaves a way.
  ways: Int,
  plot: Int,
  marks: List<Mark>,  // These are the whole field's, with the plot filled in.
}

// Marks a plot in the selected furrow, or else in the nudge's. There's none while a mark is wrong.
pub fn small_hint(puzzle: Puzzle, work: Work, selected: Int) -> SmallHint? {
  require work.suits(puzzle) and 0 <= selected < puzzle.furrows.size

  // It changes just one plot, which was blank.
  claim if result is some(given) {
    given.marks.size == work.marks.size
      and work.marks[given.plot] == :blank
      and every plot, mark in work.marks { (given.marks[plot] != mark) == (plot == given.plot) }
  }

  // Whatever is noted, all placements from both ends agree on that plot.
  claim if result is some(given) {
    forces(puzzle.furrows[given.furrow], work.marks, given.plot, given.marks[given.plot])
  }

  // It never leads the player astray, or makes a mark that couldn't be saved.
  claim if result is some(given) {
    fits(puzzle.sowing, given.marks) and keeps_to_soil(puzzle.land, given.marks)
  }

  // An unsolved field with no wrong mark always has one.
  claim if fits(puzzle.sowing, work.marks) and result is none {
    solves(work.marks.map(mark => mark == :sown), puzzle.furrows)
  }

  // It only leaves the selected furrow if that decides nothing.
  claim if result is some(given) {
    if decides_any(puzzle.furrows[selected], work.marks) {
      given.furrow == selected
    } else {
      nudge(puzzle, work.marks) is some(easiest) and given.furrow == easiest.furrow
    }
  }

  claim if result is some(given) { goes_by_its_note(given, puzzle, work) }
  claim if result is some(given) { is_nearest_its_start(given, puzzle, work.marks) }

  if not wrong_plots(puzzle, work.marks).is_empty() { return none }
  if small_hint_in(puzzle, work, selected) is some(given) { return given }
  easiest = try nudge(puzzle, work.marks)
  small_hint_in(puzzle, work, easiest.furrow)
}

// It goes by its furrow's note, unless that leaves no way, and counts the ways to step through.
spec fn goes_by_its_note(given: SmallHint, puzzle: Puzzle, work: Work) -> Bool {
  (furrow, noted) = (puzzle.furrows[given.furrow], work.starts[given.furrow])
  fitting = all_ways(furrow.list, furrow.straighten(work.marks))
  if narrowed(fitting, noted).size > 0 {
    given.start == noted and given.ways == narrowed(fitting, noted).size
  } else {
    given.start is none and given.ways == fitting.size
  }
}

spec fn is_nearest_its_start(given: SmallHint, puzzle: Puzzle, marks: [Mark]) -> Bool {
  furrow = puzzle.furrows[given.furrow]
  any at, plot in furrow.plots {
    plot == given.plot and every other_at, other in furrow.plots {
      is_nearer = if given.start == :b { other_at > at } else { other_at < at }
      not (is_nearer and decides(furrow, marks, other))
    }
  }
}

fn small_hint_in(puzzle: Puzzle, work: Work, index: Int) -> SmallHint? {
  claim if result is some(given) { goes_by_its_note(given, puzzle, work) }

  furrow = puzzle.furrows[index]
  deduced = furrow.deduce(work.marks)
  if deduced == work.marks { return none }  // Such a furrow may have thousands of ways to sort.
  fitting = all_ways(furrow.list, furrow.straighten(work.marks))
  prove narrowed(fitting, none).size == fitting.size
  start = if narrowed(fitting, work.starts[index]).is_empty() { none } else { work.starts[index] }

  // A note may be wrong, so it only chooses among the plots that both ends' ways agree on.
  at = try if start == :b {
    furrow.plots.find_last_where(plot => deduced[plot] != work.marks[plot])
  } else {
    furrow.plots.find_where(plot => deduced[plot] != work.marks[plot])
  }

  plot = furrow.plots[at]
  var marks = copy work.marks
  marks[plot] = deduced[plot]
  SmallHint { furrow: index, start, ways: narrowed(fitting, start).size, plot, marks }
}
