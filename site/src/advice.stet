// Giving a hint or a nudge, and remembering what there is to say about it.
import ./game
import ./rules/farm { Place }
import ./rules/hints { hint, wrong_plots }
import ./rules/nudges { nudge }
import ./rules/placements { Mark }
import ./rules/small_hints { small_hint }
import ./rules/ways { count_ways }
import ./selection
import ./words { explain_hint, explain_mistake, explain_nudge, explain_small_hint }

pub data Advice { text: Text, ringed: List<Int> = [], is_about_mistake: Bool = false }

var latest: Advice? = none
var advised_on: (Place, List<Mark>)? = none

// Advice only holds for the field and the marks that it left behind.
pub live current = if @advised_on == some((game.place, game.work.marks)) { @latest } else { none }
pub live ringed: List<Int> = @current?.ringed else []

pub fn give_hint() {
  if game.is_solved { return }
  before = game.work.marks
  found = hint(game.puzzle, before, selection.selected) else return
  match found {
    :wrong_mark(index) => {
      selection.select(index)
      @latest = Advice { text: explain_mistake(selection.furrow), is_about_mistake: true }
    }
    :forced(index, after) => {
      selection.select(index)
      game.set_marks(after)
      filled = selection.furrow.plots.filter(plot => before[plot] != after[plot])
      counts = count_ways(selection.furrow.list, selection.furrow.straighten(before))
      @latest = Advice { text: explain_hint(selection.furrow, counts, filled.size), ringed: filled }
    }
  }

  @advised_on = (game.place, game.work.marks)
}

pub fn give_small_hint() {
  if game.is_solved { return }
  if not wrong_plots(game.puzzle, game.work.marks).is_empty() {
    give_hint()  // It reports the mistake, and marks nothing.
    return
  }

  given = small_hint(game.puzzle, game.work, selection.selected)
    else panic("an unsolved field has a small hint")
  selection.select(given.furrow)
  game.set_marks(given.marks)
  @latest = Advice { text: explain_small_hint(selection.furrow, given), ringed: [given.plot] }
  @advised_on = (game.place, game.work.marks)
}

pub fn give_nudge() {
  if game.is_solved { return }
  if not wrong_plots(game.puzzle, game.work.marks).is_empty() {
    give_hint()  // It reports the mistake, and marks nothing.
    return
  }

  found = nudge(game.puzzle, game.work.marks) else panic("an unsolved field has a nudge")
  selection.select(found.furrow)
  @latest = Advice { text: explain_nudge(selection.furrow, found) }
  @advised_on = (game.place, game.work.marks)
}

pub fn rub_out_mistakes() {
  var marks = copy game.work.marks
  for plot in wrong_plots(game.puzzle, game.work.marks) { marks[plot] = :blank }
  game.set_marks(marks)
}
