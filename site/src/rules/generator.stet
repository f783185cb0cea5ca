// Makes new fields from a seed. Puzzle.of has the last word on whether one is fair.
import json { Json }
import random { Rng }
import ./furrows { Furrow, deduce_all }
import ./land { Land }
import ./placements { Mark, placements }
import ./plowing { longest_route }
import ./puzzle { Puzzle, survey }
import ./runs { is_symmetric }

pub table Acreage | title: Str | side: Int | most_effort: Int {
  croft           | "Croft"    | 6         | 24
  meadow          | "Meadow"   | 8         | 48
  estate          | "Estate"   | 10        | 96
}

Acreage is Json

// A sign has room for this many numbers.
pub const longest_list = 5

pub fn generate(acreage: Acreage, seed: Int) -> Puzzle {
  claim effort(result) <= acreage.most_effort
  claim every furrow in result.furrows { furrow.plots.size <= 2 * result.land.width }

  var dice = random.new(seed)
  loop {
    // Each try has its own land. A very short furrow's list always reads the same both ways, so
    // some shapes have no good sowing at all.
    land = shape_land(acreage.side, edit dice)
    puzzle = sow(land, 2 * acreage.side, edit dice) else continue
    if effort(puzzle) <= acreage.most_effort { return puzzle }
  }
}

// Takes a bite out of some corners of a square, and may run a hedge in from the north or south.
fn shape_land(side: Int, edit dice: Rng) -> Land {
  claim result.width == side and result.height() == side

  var is_soil = List.filled(side * side, true)
  for corner in 0..4 {
    (columns, rows) = (dice.below(side / 4 + 2), 1 + dice.below(side / 3))
    left = if corner % 2 == 0 { 0 } else { side - columns }
    top = if corner < 2 { 0 } else { side - rows }
    for row in top..top + rows {
      for column in left..left + columns { is_soil[row * side + column] = false }
    }
  }

  if side >= 8 and dice.chance(0.7) {
    top = if dice.chance(0.5) { 0 } else { side - 3 }
    for row in top..top + 3 { is_soil[row * side + side / 2] = false }
  }

  Land { width: side, is_soil }
}

// Scatters seed, and then sows more wherever a solver would have to guess. It gives up as soon as
// the lists are poor, since starting again is cheap.
fn sow(land: Land, reach: Int, edit dice: Rng) -> Puzzle? {
  claim if result is some(puzzle) {
    puzzle.land == land
      and every furrow in puzzle.furrows { furrow.plots.size <= longest_route(land, reach) }
  }

  var sowing = scatter(land, edit dice)
  loop {
    furrows = survey(land, sowing, reach, 0)
    if not has_good_lists(furrows) { return none }
    deduced = deduce_all(furrows, sowing.size)
    undecided = land.plots().filter(plot => deduced[plot] == :blank)
    if undecided.is_empty() { return Puzzle.of(land, sowing, reach, dice.next()) }
    next = try dice.choice(undecided.filter(plot => not sowing[plot]))
    sowing[next] = true
  }
}

// A plot often follows the one to its west or north, since long runs give a solver a way in.
fn scatter(land: Land, edit dice: Rng) -> List<Bool> {
  var sowing = List.filled(land.size(), false)
  for plot in land.plots() {
    (column, row) = (land.column(plot), land.row(plot))
    leader = if dice.chance(0.5) {
      land.plot_at(column - 1, row)
    } else {
      land.plot_at(column, row - 1)
    }

    sowing[plot] = if leader is some(other) and dice.chance(0.3) {
      sowing[other]
    } else {
      dice.chance(0.62)
    }
  }

  sowing
}

// A list that reads the same both ways leaves no direction to deduce, so most of them mustn't.
fn has_good_lists(furrows: [Furrow]) -> Bool {
  lists = furrows.map(furrow => furrow.list)
  lists.all(list => 1 <= list.size <= longest_list)
    and 4 * lists.count(list => is_symmetric(list)) <= lists.size
}

// How hard a field is for a person: the most placements that they'd have to compare at once, if
// they always went on with the easiest furrow.
pub fn effort(puzzle: Puzzle) -> Int {
  var marks = List.filled(puzzle.sowing.size, Mark.blank), most = 0
  loop {
    moves = puzzle.furrows.filter_map(furrow => {
      deduced = furrow.deduce(marks)
      if deduced == marks { return none }
      found = placements(furrow.list, furrow.straighten(marks))
      some((Int(found.from_a.size) + found.from_b.size, deduced))
    })

    (compared, next_marks) = moves.min_by(move => move.0) else return most
    most = max(most, compared)
    marks = next_marks
  }
}
