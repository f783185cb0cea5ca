// The field that's being played, and everything that the player can do to it.
import ./rules/farm { Place }
import ./rules/placements { Mark }
import ./rules/stroke { Stroke }

pub var place = Place.farm(0)
pub live puzzle = @place.puzzle()

pub var tool = Mark.sown
var settled_marks = List.filled(@puzzle.land.size(), Mark.blank)
var stroke: Stroke? = none

// These are the marks to draw, which include a stroke that's still under way.
pub live marks = @stroke?.applied_to(@settled_marks) else @settled_marks

pub fn choose_tool(mark: Mark) { @tool = mark }

pub fn begin_stroke(plot: Int, uses_other_tool: Bool) {
  other_tool = if @tool == :sown { Mark.bare } else { Mark.sown }
  @stroke = Stroke(@settled_marks, plot, if uses_other_tool { other_tool } else { @tool })
}

pub fn extend_stroke(plot: Int) {
  if edit @stroke is some(stroke) and not stroke.plots.has(plot) { stroke.plots.push(plot) }
}

pub fn end_stroke() {
  @settled_marks = @marks
  @stroke = none
}

pub fn drop_stroke() { @stroke = none }
