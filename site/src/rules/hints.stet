import ./furrows { decides, decides_any, forces, solves }
import ./placements { Mark, fits, keeps }
import ./puzzle { Puzzle, furrows_through, is_all_marked, keeps_to_soil }

// Each case names a furrow by its position in the puzzle.
pub type Hint = wrong_mark(furrow: Int) | forced(furrow: Int, marks: List<Mark>)

// A hint fills in the selected furrow's certain plots, or else those of the furrow that has most.
// It isn't told which end the oxen set out from, or which end the player thinks they did.
pub fn hint(puzzle: Puzzle, marks: [Mark], selected: Int) -> Hint? {
  require marks.size == puzzle.sowing.size

  // A hint only fills in blanks, and only where all placements from both ends agree.
  claim if result is some(:forced(index, hinted)) {
    hinted.size == marks.size and every plot in 0..marks.size {
      hinted[plot] == marks[plot]
        or (marks[plot] == :blank and forces(puzzle.furrows[index], marks, plot, hinted[plot]))
    }
  }

  // It fills in every plot that its furrow decides, and there's at least one.
  claim if result is some(:forced(index, hinted)) {
    blanks(hinted) < blanks(marks) and every plot in 0..marks.size {
      if decides(puzzle.furrows[index], marks, plot) { hinted[plot] != :blank }
    }
  }

  // A nudge counts on this.
  claim if result is some(:forced(index, hinted)) { hinted == puzzle.furrows[index].deduce(marks) }

  // Unless a mark is wrong, there's such a hint whenever a furrow decides anything.
  claim every index, furrow in puzzle.furrows {
    if fits(puzzle.sowing, marks) and decides_any(furrow, marks) {
      result is some(:forced(chosen, _)) and (index != selected or chosen == selected)
    }
  }

  // It never leads the player astray, even one who has already made a mistake.
  claim if result is some(:forced(_, hinted)) { fits(puzzle.sowing, hinted) }

  // Saved work is set aside if it has a mark beyond the hedge, so a hint mustn't make one.
  claim if result is some(:forced(_, hinted)) and keeps_to_soil(puzzle.land, marks) {
    keeps_to_soil(puzzle.land, hinted)
  }

  // It never blames a furrow whose marks are all right.
  claim if result is some(:wrong_mark(index)) {
    any plot in puzzle.furrows[index].plots { not marks[plot].allows(puzzle.sowing[plot]) }
  }

  // It passes over no mistake, and there's always a next hint until the field is solved.
  claim if keeps_to_soil(puzzle.land, marks) {
    (result is some(:wrong_mark(_))) == not fits(puzzle.sowing, marks)
  }

  claim if keeps_to_soil(puzzle.land, marks) and result is none {
    is_all_marked(puzzle.land, marks) and solves(marks.map(mark => mark == :sown), puzzle.furrows)
  }

  if not wrong_plots(puzzle, marks).is_empty() {
    return :wrong_mark(try furrow_with_wrong_mark(puzzle, marks))
  }

  var best: Hint? = none, most_found = 0
  for index, furrow in puzzle.furrows {
    invariant most_found >= 0 and (most_found > 0) == (best is some(:forced(_, _)))
    invariant every earlier in 0..index {
      if decides_any(puzzle.furrows[earlier], marks) { most_found > 0 and earlier != selected }
    }

    deduced = furrow.deduce(marks)
    proof filling_in_leaves_fewer_blanks(marks, deduced)
    found = blanks(marks) - blanks(deduced)
    if found > 0 and index == selected { return :forced(index, deduced) }
    if found > most_found {
      best = :forced(index, deduced)
      most_found = found
    }
  }

  best
}

pub fn blanks(marks: [Mark]) -> Int { marks.count(mark => mark == :blank) }

pub proof fn filling_in_leaves_fewer_blanks(before: [Mark], after: [Mark]) {
  require keeps(after, before)
  claim after == before or blanks(after) < blanks(before)

  if before.size > 0 { filling_in_leaves_fewer_blanks(before[1..], after[1..]) }
}

// The position in the puzzle of the furrow to report, if any mark is wrong.
pub fn furrow_with_wrong_mark(puzzle: Puzzle, marks: [Mark]) -> Int? {
  require marks.size == puzzle.sowing.size
  claim if result is some(index) {
    any plot in puzzle.furrows[index].plots { not marks[plot].allows(puzzle.sowing[plot]) }
  }

  claim if keeps_to_soil(puzzle.land, marks) { (result is none) == fits(puzzle.sowing, marks) }

  plot = try wrong_plots(puzzle, marks).first()
  prove furrows_through(puzzle.furrows, plot, :east_west) == Int(puzzle.land.has_soil(plot))
  puzzle.furrows.find_where(furrow => furrow.plots.has(plot))
}

pub fn wrong_plots(puzzle: Puzzle, marks: [Mark]) -> List<Int> {
  require marks.size == puzzle.sowing.size
  claim every plot: Int {
    result.has(plot) == (0 <= plot < marks.size and not marks[plot].allows(puzzle.sowing[plot]))
  }

  var wrong = List<Int>()
  for plot, mark in marks {
    if not mark.allows(puzzle.sowing[plot]) { wrong.push(plot) }
  }

  wrong
}
