// The field that's being played, and everything that the player can do to it.
import storage
import ./rules/diary { Diary }
import ./rules/farm { Place }
import ./rules/placements { Mark }
import ./rules/runs { End }
import ./rules/stroke { Stroke }
import ./rules/work { Work }

live saved = storage.slot("diary", Diary {})

pub var place = Place.farm(0)
pub live puzzle = @place.puzzle()

pub var tool = Mark.sown
pub live work = @saved.value.work_in(@place, @puzzle)
var stroke: Stroke? = none

// These are the marks to draw, which include a stroke that's still under way.
pub live marks = @stroke?.applied_to(@work.marks) else @work.marks

pub fn choose_tool(mark: Mark) { @tool = mark }

pub fn begin_stroke(plot: Int, uses_other_tool: Bool) {
  other_tool = if @tool == :sown { Mark.bare } else { Mark.sown }
  @stroke = Stroke(@work.marks, plot, if uses_other_tool { other_tool } else { @tool })
}

pub fn extend_stroke(plot: Int) {
  if edit @stroke is some(stroke) and not stroke.plots.has(plot) { stroke.plots.push(plot) }
}

pub fn end_stroke() {
  save(Work { ..@work, marks: @marks })
  @stroke = none
}

pub fn drop_stroke() { @stroke = none }

pub fn toggle_start(furrow: Int, end: End) {
  var changed = copy @work
  changed.toggle_start(furrow, end)
  save(changed)
}

fn save(changed: Work) {
  here = @place
  @saved.change(diary => diary.record(here, changed))
}
