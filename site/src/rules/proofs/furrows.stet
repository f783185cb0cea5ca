// The order of deductions doesn't matter, because more marks can only leave fewer placements.
part of furrows

proof fn more_marks_still_force(
  furrow: Furrow,
  fewer: [Mark],
  more: [Mark],
  plot: Int,
  mark: Mark,
) {
  require furrow.lies_within(fewer.size)
    and keeps(more, fewer)
    and forces(furrow, fewer, plot, mark)
  claim forces(furrow, more, plot, mark)
}

proof fn a_deduction_is_always_reached(
  furrows: [Furrow],
  furrow: Furrow,
  known: [Mark],
  deduced: [Mark],
) {
  require furrows.has(furrow) and furrows.all(other => other.lies_within(known.size))
  require is_always_reached(known, furrows) and deduced.size == known.size
  require every plot, mark in deduced { mark == known[plot] or forces(furrow, known, plot, mark) }
  require every sowing: List<Bool> {
    if sowing.size == known.size and solves(sowing, furrows) { fits(sowing, deduced) }
  }

  claim is_always_reached(deduced, furrows)

  prove every last: List<Mark> {
    every plot, mark in deduced {
      if keeps(last, known) and mark != known[plot] { forces(furrow, last, plot, mark) }
    }
  } by {
    more_marks_still_force(furrow, known, last, plot, mark)
  }
}
