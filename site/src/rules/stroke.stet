// One drag of the pointer. It's kept apart from the marks until it ends, so that it can be dropped.
import ./placements { Mark }

// A stroke gives `mark` to the plots that it crosses, if they're blank or are marked as its first
// plot was. So sweeping along a furrow doesn't undo the work that's been done there.
pub data Stroke { mark: Mark, first_mark: Mark, plots: List<Int> }

// A stroke that begins on its own tool's mark rubs that mark out.
pub fn Stroke.new(marks: [Mark], plot: Int, tool: Mark) -> Stroke {
  require 0 <= plot < marks.size
  claim never panics

  first_mark = marks[plot]
  Stroke { mark: if first_mark == tool { :blank } else { tool }, first_mark, plots: [plot] }
}

pub fn Stroke.applied_to(self, marks: [Mark]) -> List<Mark> {
  claim result.size == marks.size
  claim every plot in 0..marks.size {
    result[plot] == marks[plot] or (@plots.has(plot) and result[plot] == @mark)
  }

  // It skips no plot that should give way, and sweeps past every other mark.
  claim every plot, mark in marks {
    if @plots.has(plot) and (mark == :blank or mark == @first_mark) { result[plot] == @mark }
  }

  claim every plot, mark in marks {
    if mark != :blank and mark != @first_mark { result[plot] == mark }
  }

  List.filled_by(marks.size, plot => {
    gives_way = marks[plot] == :blank or marks[plot] == @first_mark
    if gives_way and @plots.has(plot) { @mark } else { marks[plot] }
  })
}

// What a player sees of a drag with either tool, from the press at `first` to the last plot
// crossed.
pub proof fn a_whole_drag(marks: [Mark], first: Int, tool: Mark, crossed: List<Int>) {
  require 0 <= first < marks.size and tool != :blank and crossed.has(first)

  spec after = Stroke { ..Stroke(marks, first, tool), plots: crossed }.applied_to(marks)

  // A press covers its own plot alone, and always changes it.
  claim Stroke(marks, first, tool).plots == [first]
  claim after[first] == if marks[first] == tool { Mark.blank } else { tool }

  // No work is lost, except marks like the one that was pressed.
  claim every plot, mark in marks {
    if mark != :blank and mark != marks[first] { after[plot] == mark }
  }
}
