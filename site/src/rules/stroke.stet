// One drag of the pointer. It's kept apart from the marks until it ends, so that it can be dropped.
import ./placements { Mark }

// A stroke gives `mark` to the plots that it crosses, if they're blank or are marked as its first
// plot was. So sweeping along a furrow doesn't undo the work that's been done there.
pub data Stroke { mark: Mark, first_mark: Mark, plots: List<Int> }

// A stroke that begins on its own tool's mark rubs that mark out.
pub fn Stroke.new(marks: [Mark], plot: Int, tool: Mark) -> Stroke {
  first_mark = marks[plot]
  Stroke { mark: if first_mark == tool { :blank } else { tool }, first_mark, plots: [plot] }
}

pub fn Stroke.applied_to(self, marks: [Mark]) -> List<Mark> {
  claim result.size == marks.size
  claim every plot in 0..marks.size {
    result[plot] == marks[plot] or (@plots.has(plot) and result[plot] == @mark)
  }

  List.filled_by(marks.size, plot => {
    gives_way = marks[plot] == :blank or marks[plot] == @first_mark
    if gives_way and @plots.has(plot) { @mark } else { marks[plot] }
  })
}
