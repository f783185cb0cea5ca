import json { Json }
import ./placements { Mark }
import ./puzzle { Puzzle, keeps_to_soil }
import ./runs { End }

// All that the player has done in one field: a mark for each plot, and for each furrow, the end
// that they think its oxen set out from. That's a reminder, which only narrows the ways shown and
// tells a small hint where to begin.
pub data Work { marks: List<Mark>, starts: List<End?> }
Work is Json

pub fn Work.new(puzzle: Puzzle) -> Work {
  claim result.marks.all(mark => mark == :blank) and result.starts.all(start => start is none)

  Work { marks: puzzle.sowing.map(_ => Mark.blank), starts: List.filled(puzzle.furrows.size, none) }
}

// Saved work may have been written by hand, or by a version of the page that had other fields.
pub fn Work.suits(self, puzzle: Puzzle) -> Bool {
  claim result
    == (@marks.size == puzzle.sowing.size
      and @starts.size == puzzle.furrows.size
      and keeps_to_soil(puzzle.land, @marks))

  if @marks.size != puzzle.sowing.size or @starts.size != puzzle.furrows.size { return false }
  for plot, mark in @marks {
    if mark != :blank and not puzzle.land.is_soil[plot] { return false }
  }

  true
}

pub fn Work.is_half_done(self, puzzle: Puzzle) -> Bool {
  self != Work(puzzle) and not puzzle.is_solved(@marks)
}

pub fn Work.toggle_start(edit self, furrow: Int, end: End) {
  @starts[furrow] = if @starts[furrow] == end { none } else { end }
}
