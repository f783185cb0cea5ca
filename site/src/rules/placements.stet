// The ways in which a list could still lie along one furrow, and what they agree on.
import json { Json }
import ./runs { obeys, stretches, stretches_before }

// What the player has said about a plot.
pub type Mark = blank | sown | bare
Mark is Json

pub fn Mark.allows(self, is_sown: Bool) -> Bool {
  // The search and its claims both call this, so a slip here would otherwise fool them alike.
  claim result == if is_sown { self != :bare } else { self != :sown }

  self == :blank or (self == :sown) == is_sown
}

// A plot that's left blank counts as bare, so nobody has to cross off the whole field.
pub fn sown_plots(marks: [Mark]) -> List<Bool> { marks.map(mark => mark == :sown) }

pub spec fn fits(line: [Bool], marks: [Mark]) -> Bool {
  line.size == marks.size and every at in 0..marks.size { marks[at].allows(line[at]) }
}

// Whether `later` differs from `earlier` only by having some of its blanks filled in.
pub spec fn keeps(later: [Mark], earlier: [Mark]) -> Bool {
  later.size == earlier.size and every at, mark in earlier { mark == :blank or later[at] == mark }
}

// A placement is a way to sow the whole furrow that matches its list and keeps its marks.
pub spec fn is_placement(line: [Bool], list: [Int], marks: [Mark]) -> Bool {
  fits(line, marks) and obeys(line, list)
}

// The placements for each end that the list could start from.
pub data Placements { from_a: List<List<Bool>>, from_b: List<List<Bool>> }

pub fn placements(list: [Int], marks: [Mark]) -> Placements {
  claim every line: List<Bool> {
    result.from_a.has(line) == (fits(line, marks) and stretches(line) == list)
  }

  claim every line: List<Bool> {
    result.from_b.has(line) == (fits(line, marks) and stretches(line) == list.reversed())
  }

  claim result.from_a.all_distinct(line => line) and result.from_b.all_distinct(line => line)

  Placements { from_a: lay_runs(list, marks, 0), from_b: lay_runs(list.reversed(), marks, 0) }
}

// Works back from the last plot. The last run already has `open` plots, which lie beyond `marks`.
fn lay_runs(runs: [Int], marks: [Mark], open: Int) -> List<List<Bool>> {
  require open >= 0
  claim every line in result { fits(line, marks) and stretches_before(line, open) == runs }
  claim every line: List<Bool> {
    if fits(line, marks) and stretches_before(line, open) == runs { result.has(line) }
  }

  claim result.all_distinct(line => line)

  if runs.sum() + runs.size - 1 > marks.size + open { return [] }
  mark = marks.last() else {
    is_done = if open == 0 { runs.is_empty() } else { runs == [open] }
    return if is_done { [[]] } else { [] }
  }

  earlier = marks[..marks.size - 1]
  var lines = List<List<Bool>>()
  if mark.allows(true) and runs.last() is some(run) and open < run {
    lines.append(each_ending_in(true, lay_runs(runs, earlier, open + 1)))
  }

  if mark.allows(false) and (open == 0 or runs.last() == open) {
    runs_left = if open == 0 { runs } else { runs[..runs.size - 1] }
    lines.append(each_ending_in(false, lay_runs(runs_left, earlier, 0)))
  }

  lines
}

fn each_ending_in(is_sown: Bool, take lines: List<List<Bool>>) -> List<List<Bool>> {
  claim result.size == (old lines).size
  claim every i in 0..result.size { result[i] == (old lines)[i] + [is_sown] }

  for edit line in lines { line.push(is_sown) }
  lines
}

// What every placement says of each plot, whichever end it starts from. A plot is blank where two
// placements differ. The result is none if there's no placement at all.
pub fn agreed_marks(list: [Int], marks: [Mark]) -> List<Mark>? {
  claim (result is none) == (every line: List<Bool> { not is_placement(line, list, marks) })
  claim if result is some(agreed) {
    agreed.size == marks.size and every line: List<Bool> {
      if is_placement(line, list, marks) { fits(line, agreed) }
    }
  }

  // Nothing is missed: a plot is only left open to what some placement does with it.
  claim if result is some(agreed) {
    every at in 0..agreed.size {
      every is_sown: Bool {
        if agreed[at].allows(is_sown) {
          any line: List<Bool> { is_placement(line, list, marks) and line[at] == is_sown }
        }
      }
    }
  }

  Placements { from_a, from_b } = take placements(list, marks)
  lines = from_a + from_b
  if lines.is_empty() { return none }
  List.filled_by(marks.size, at => common_mark(lines, at))
}

pub fn common_mark(lines: [List<Bool>], at: Int) -> Mark {
  if lines.all(line => line[at]) { return :sown }
  if lines.all(line => not line[at]) { :bare } else { :blank }
}
