// Furrows as they lie in a field, and what can be deduced from their lists. A sowing or a list of
// marks has an entry for each plot of the land.
import ./placements { Mark, agreed_marks, fits, is_placement, keeps, sown_plots }
import ./plowing { Team }
import ./runs { End, matches, matches_from, obeys, stretches }

part proofs/furrows

// The plots run from end A to end B, and the list runs from whichever end the oxen set out from.
pub data Furrow { team: Team, plots: List<Int>, list: List<Int> }

pub fn Furrow.plot_at(self, end: End) -> Int {
  @plots[if end == :a { 0 } else { @plots.size - 1 }]
}

// Picks out this furrow's part of a sowing or of the marks.
pub fn Furrow.straighten<T: Copy>(self, field: [T]) -> List<T> { @plots.map(plot => field[plot]) }

// The end that the list reads from in this sowing. It's none unless just one end would do.
pub fn Furrow.start_in(self, sowing: [Bool]) -> End? {
  spec runs = stretches(sown_along(self, sowing))
  claim (result == :a) == (runs == @list and runs != @list.reversed())
  claim (result == :b) == (runs != @list and runs == @list.reversed())

  [only] = End.all.filter(end => matches_from(@straighten(sowing), @list, end)) else return none
  only
}

pub spec fn sown_along(furrow: Furrow, sowing: [Bool]) -> [Bool] {
  furrow.plots.map(plot => sowing[plot])
}

pub spec fn solves(sowing: [Bool], furrows: [Furrow]) -> Bool {
  every furrow in furrows { obeys(sown_along(furrow, sowing), furrow.list) }
}

pub fn Furrow.lies_within(self, size: Int) -> Bool { @plots.all(plot => 0 <= plot < size) }

// How a furrow stands by its own list. One that's matched may still be wrong for the other team.
pub type Standing = open | matched | impossible

pub fn standing(list: [Int], marks: [Mark]) -> Standing {
  claim (result == :matched) == obeys(marks.map(mark => mark == :sown), list)
  claim (result == :impossible) == (every line: List<Bool> { not is_placement(line, list, marks) })

  if matches(sown_plots(marks), list) { return :matched }
  if agreed_marks(list, marks) is none { :impossible } else { :open }
}

// Whether every placement of the furrow's list, from either end, gives this plot this mark.
pub spec fn forces(furrow: Furrow, marks: [Mark], plot: Int, mark: Mark) -> Bool {
  known = furrow.plots.map(other => marks[other])
  any at in 0..furrow.plots.size {
    furrow.plots[at] == plot and every line: List<Bool> {
      if is_placement(line, furrow.list, known) { mark.allows(line[at]) }
    }
  }
}

// Whether this plot is still blank, though all of the furrow's placements agree on it.
pub spec fn decides(furrow: Furrow, marks: [Mark], plot: Int) -> Bool {
  marks[plot] == :blank
    and (forces(furrow, marks, plot, :sown) or forces(furrow, marks, plot, :bare))
}

pub spec fn decides_any(furrow: Furrow, marks: [Mark]) -> Bool {
  any plot in 0..marks.size { decides(furrow, marks, plot) }
}

// No furrow decides another plot, so going on would take a guess.
pub spec fn is_stuck(furrows: [Furrow], marks: [Mark]) -> Bool {
  every furrow in furrows { not decides_any(furrow, marks) }
}

// The marks, with each blank that this furrow's list decides filled in.
pub fn Furrow.deduce(self, marks: [Mark]) -> List<Mark> {
  require @lies_within(marks.size)
  claim result.size == marks.size
  claim every plot in 0..marks.size {
    result[plot] == marks[plot]
      or (marks[plot] == :blank and forces(self, marks, plot, result[plot]))
  }

  claim every sowing: List<Bool> {
    if fits(sowing, marks) and obeys(sown_along(self, sowing), @list) { fits(sowing, result) }
  }

  // It leaves out no plot that it decides, so long as the marks can be right.
  claim every sowing: List<Bool> {
    if fits(sowing, marks) and obeys(sown_along(self, sowing), @list) {
      every plot in 0..marks.size {
        if decides(self, marks, plot) { result[plot] != :blank }
      }
    }
  }

  var deduced: List<Mark> = marks
  agreed = agreed_marks(@list, @straighten(marks)) else return deduced
  prove every plot in 0..marks.size {
    if decides(self, marks, plot) {
      any at in 0..@plots.size { @plots[at] == plot and agreed[at] != :blank }
    }
  }

  for at, plot in @plots {
    invariant every done in 0..at { agreed[done] == :blank or deduced[@plots[done]] != :blank }

    if deduced[plot] == :blank { deduced[plot] = agreed[at] }
  }

  deduced
}

// Whatever order the furrows are taken in, a player who makes no mistake has all of these marks by
// the time that they're stuck.
pub spec fn is_always_reached(marks: [Mark], furrows: [Furrow]) -> Bool {
  every sowing: List<Bool> {
    every last: List<Mark> {
      if sowing.size == marks.size
          and solves(sowing, furrows)
          and fits(sowing, last)
          and is_stuck(furrows, last) {
        keeps(last, marks)
      }
    }
  }
}

// All that follows from the lists alone, when they're taken one furrow at a time.
pub fn deduce_all(furrows: [Furrow], size: Size) -> List<Mark> {
  require furrows.all(furrow => furrow.lies_within(size))
  claim result.size == size
  claim every sowing: List<Bool> {
    if sowing.size == size and solves(sowing, furrows) { fits(sowing, result) }
  }

  claim is_always_reached(result, furrows)
  claim every sowing: List<Bool> {
    if sowing.size == size and solves(sowing, furrows) { is_stuck(furrows, result) }
  }

  var marks = List.filled(size, Mark.blank)
  loop {
    before = copy marks
    for index, furrow in furrows {
      invariant is_always_reached(marks, furrows) and keeps(marks, before)

      // Marks are only added, so if the round has changed nothing, no furrow in it had any to give.
      invariant every sowing: List<Bool> {
        if sowing.size == size and solves(sowing, furrows) and marks == before {
          is_stuck(furrows[..index], before)
        }
      }

      spec known = marks
      marks = furrow.deduce(marks)
      proof a_deduction_is_always_reached(furrows, furrow, known, marks)
    }

    if marks == before { return marks }
  }
}
