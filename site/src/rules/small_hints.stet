// A small hint marks one plot, and leaves the rest to the player.
import ./hints { wrong_plots }
import ./nudges { nudge }
import ./placements { Mark }
import ./puzzle { Puzzle }
import ./runs { End }
import ./ways { all_ways, narrowed }
import ./work { Work }

pub data SmallHint {
  furrow: Int,  // This is its position in the puzzle.
  start: End?,  // This is its noted start, if that leaves a way.
  ways: Int,
  plot: Int,
  marks: List<Mark>,  // These are the whole field's, with the plot filled in.
}

// Marks a plot in the selected furrow, or else in the nudge's. There's none while a mark is wrong.
pub fn small_hint(puzzle: Puzzle, work: Work, selected: Int) -> SmallHint? {
  require work.suits(puzzle) and 0 <= selected < puzzle.furrows.size

  if not wrong_plots(puzzle, work.marks).is_empty() { return none }
  if small_hint_in(puzzle, work, selected) is some(given) { return given }
  easiest = try nudge(puzzle, work.marks)
  small_hint_in(puzzle, work, easiest.furrow)
}

fn small_hint_in(puzzle: Puzzle, work: Work, index: Int) -> SmallHint? {
  furrow = puzzle.furrows[index]
  fitting = all_ways(furrow.list, furrow.straighten(work.marks))
  start = if narrowed(fitting, work.starts[index]).is_empty() { none } else { work.starts[index] }

  // A note may be wrong, so it only chooses among the plots that both ends' ways agree on.
  deduced = furrow.deduce(work.marks)
  at = try if start == :b {
    furrow.plots.find_last_where(plot => deduced[plot] != work.marks[plot])
  } else {
    furrow.plots.find_where(plot => deduced[plot] != work.marks[plot])
  }

  plot = furrow.plots[at]
  var marks = copy work.marks
  marks[plot] = deduced[plot]
  SmallHint { furrow: index, start, ways: narrowed(fitting, start).size, plot, marks }
}
