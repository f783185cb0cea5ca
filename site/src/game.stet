// The field that's being played, and everything that the player can do to it.
import ./rules/farm { Place }
import ./rules/placements { Mark }
import ./rules/runs { End }
import ./rules/stroke { Stroke }
import ./rules/work { Work }

pub var place = Place.farm(0)
pub live puzzle = @place.puzzle()

pub var tool = Mark.sown
pub var work = Work(@puzzle)
var stroke: Stroke? = none

// These are the marks to draw, which include a stroke that's still under way.
pub live marks = @stroke?.applied_to(@work.marks) else @work.marks

pub fn choose_tool(mark: Mark) { @tool = mark }

pub fn begin_stroke(plot: Int, uses_other_tool: Bool) {
  other_tool = if @tool == :sown { Mark.bare } else { Mark.sown }
  @stroke = Stroke(@work.marks, plot, if uses_other_tool { other_tool } else { @tool })
}

pub fn extend_stroke(plot: Int) {
  if edit @stroke is some(stroke) and not stroke.plots.has(plot) { stroke.plots.push(plot) }
}

pub fn end_stroke() {
  @work.marks = @marks
  @stroke = none
}

pub fn drop_stroke() { @stroke = none }

pub fn toggle_start(furrow: Int, end: End) { @work.toggle_start(furrow, end) }
