// Show ways: whether it's on, and which of the selected furrow's ways it has stepped to.
import ./game
import ./rules/placements { Mark }
import ./rules/runs { End }
import ./rules/ways { Way, agreed_from, all_ways, narrowed, stepped }
import ./selection

var is_switched_on = false
pub live is_on = @is_switched_on and not game.is_solved

live marks = selection.furrow.straighten(game.marks)
live noted = game.work.starts[selection.selected]

// All that fit the marks, and those of them that the noted start leaves to step through.
pub live fitting: List<Way> = if @is_on { all_ways(selection.furrow.list, @marks) } else { [] }
pub live offered = narrowed(@fitting, @noted)

// There's a row for each end, whichever is noted.
pub live rows = End.all.map(end => (end, agreed_from(@fitting, end)))

// A step only holds for the furrow, the marks and the note that it was taken with.
data Subject { furrow: Int, marks: List<Mark>, noted: End? }

live subject = Subject { furrow: selection.selected, marks: @marks, noted: @noted }
var stepped_to: (Subject, Int)? = none
pub live position = if @stepped_to is some((then, at)) and then == @subject { at } else { 0 }
pub live way: Way? = @offered.get(@position)

// Otherwise a change that's taken back would bring the step back with it.
task forget_step {
  restart on @subject, @is_on

  @stepped_to = none
}

task switch_off {
  restart on game.place

  @is_switched_on = false
}

pub fn toggle() {
  if not game.is_solved { @is_switched_on = not @is_switched_on }
}

pub fn step(distance: Int) {
  if @way is not none {
    @stepped_to = (@subject, stepped(@position, distance, @offered.size))
  }
}

pub fn sow_way() {
  if @way is some(way) {
    game.set_marks(way.sown_in(selection.furrow, game.work.marks))
  }
}
