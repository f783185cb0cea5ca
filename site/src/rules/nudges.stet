// A nudge says where to look, and leaves the marking to the player.
import ./furrows { Furrow, decides_any, solves }
import ./hints { blanks, filling_in_leaves_fewer_blanks, hint }
import ./placements { Mark, fits }
import ./puzzle { Puzzle }
import ./ways { all_ways }

// The furrow's position in the puzzle, how many ways it has left, and how many plots they settle.
pub data Nudge { furrow: Int, ways: Int, plots: Int }

// Finds the easiest furrow that decides a blank plot. It isn't told of any noted start.
pub fn nudge(puzzle: Puzzle, marks: [Mark]) -> Nudge? {
  require marks.size == puzzle.sowing.size
  claim if result is some(given) {
    0 <= given.furrow < puzzle.furrows.size
      and decides_any(puzzle.furrows[given.furrow], marks)
      and given.plots > 0
      and given.ways == way_count(puzzle.furrows[given.furrow], marks)
      and given.plots == blanks(marks) - blanks(puzzle.furrows[given.furrow].deduce(marks))
  }

  // Unless a mark is wrong, no furrow that decides a plot has fewer ways.
  claim every furrow in puzzle.furrows {
    if fits(puzzle.sowing, marks) and decides_any(furrow, marks) {
      result is some(given) and given.ways <= way_count(furrow, marks)
    }
  }

  // An unsolved field with no wrong mark always has a nudge.
  claim if fits(puzzle.sowing, marks) and result is none {
    solves(marks.map(mark => mark == :sown), puzzle.furrows)
  }

  var best: Nudge? = none
  for index, furrow in puzzle.furrows {
    deduced = furrow.deduce(marks)
    proof filling_in_leaves_fewer_blanks(marks, deduced)
    plots = blanks(marks) - blanks(deduced)
    if plots == 0 { continue }
    found = Nudge { furrow: index, ways: way_count(furrow, marks), plots }
    if best is some(other) and other.rank(puzzle) <= found.rank(puzzle) { continue }
    best = found
  }

  best
}

fn way_count(furrow: Furrow, marks: [Mark]) -> Int {
  all_ways(furrow.list, furrow.straighten(marks)).size
}

// The lowest is the easiest. Plots are numbered from the north, and within a row from the west.
fn Nudge.rank(self, puzzle: Puzzle) -> (Int, Int, Bool, Int) {
  furrow = puzzle.furrows[@furrow]
  (@ways, -@plots, furrow.team != :east_west, furrow.plot_at(:a))
}

// A hint straight after a nudge fills just as many plots as the nudge said, in that furrow.
pub proof fn a_hint_bears_out_a_nudge(puzzle: Puzzle, marks: [Mark]) {
  require fits(puzzle.sowing, marks)
  claim if nudge(puzzle, marks) is some(given) {
    hint(puzzle, marks, given.furrow) is some(:forced(index, hinted))
      and index == given.furrow
      and blanks(marks) - blanks(hinted) == given.plots
  }
}
