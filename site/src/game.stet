// The field that's being played, and everything that the player can do to it.
import storage
import extra/undo
import ./rules/diary { Diary }
import ./rules/farm { Place }
import ./rules/placements { Mark }
import ./rules/runs { End }
import ./rules/stroke { Stroke }
import ./rules/work { Work }

live saved = storage.slot("diary", Diary {})
pub live diary = @saved.value

// The history only holds while the field is as this tab left it, and another hasn't changed it.
var history = undo.History<Work>.new()
var left_as: Work? = none
live is_as_left = @left_as == @work
pub live can_undo = @is_as_left and @history.can_undo()
pub live can_redo = @is_as_left and @history.can_redo()

// Each tab has its own place, and a new tab opens at the one that was last chosen.
live last_place = storage.slot("place", Place.farm(0))
pub var place = @last_place.value
pub live puzzle = @place.puzzle()

pub var tool = Mark.sown
pub live work = @diary.work_in(@place, @puzzle)
var stroke: Stroke? = none

// These are the marks to draw, which include a stroke that's still under way. Another tab may solve
// the field meanwhile, and then the stroke counts for nothing.
pub live marks = if @stroke is some(stroke) and not @is_solved {
  stroke.applied_to(@work.marks)
} else {
  @work.marks
}

pub live is_solved = @puzzle.is_solved(@work.marks)

pub fn go_to(chosen: Place) {
  if chosen == @place { return }
  @place = chosen
  @last_place.set(chosen)
  @stroke = none
  @history.clear()
}

pub fn choose_tool(mark: Mark) { @tool = mark }

pub live can_begin_stroke = @stroke is none and not @is_solved

pub fn begin_stroke(plot: Int, uses_other_tool: Bool) {
  other_tool = if @tool == :sown { Mark.bare } else { Mark.sown }
  @stroke = Stroke(@work.marks, plot, if uses_other_tool { other_tool } else { @tool })
}

pub fn extend_stroke(plot: Int) {
  if edit @stroke is some(stroke) and not stroke.plots.has(plot) { stroke.plots.push(plot) }
}

pub fn end_stroke() {
  set_marks(@marks)
  @stroke = none
}

pub fn drop_stroke() { @stroke = none }

pub fn toggle_mark(plot: Int, mark: Mark) {
  if not @is_solved {
    set_marks(Stroke(@work.marks, plot, mark).applied_to(@work.marks))
  }
}

pub fn set_marks(changed: [Mark]) { make_move(Work { ..@work, marks: changed }) }

pub fn toggle_start(furrow: Int, end: End) {
  if @is_solved { return }
  var changed = copy @work
  changed.toggle_start(furrow, end)
  make_move(changed)
}

pub fn start_over() { make_move(Work(@puzzle)) }

// An undo also calls off a stroke that's under way.
pub fn undo_move() {
  @stroke = none
  var earlier = copy @work
  if @can_undo and @history.undo(edit earlier) { save(earlier) }
}

pub fn redo_move() {
  var later = copy @work
  if @can_redo and @history.redo(edit later) { save(later) }
}

fn make_move(changed: Work) {
  if changed == @work { return }
  if not @is_as_left { @history.clear() }
  @history.record(@work)
  save(changed)
}

fn save(changed: Work) {
  @left_as = changed
  (here, played, seen) = (@place, @puzzle, @work)
  @saved.change(it => it.record_move(here, played, seen, changed))
}
