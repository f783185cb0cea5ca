// Giving a hint or a nudge, and remembering what there is to say about it.
import ./game
import ./rules/farm { Place }
import ./rules/hints { furrow_with_wrong_mark, hint, wrong_plots }
import ./rules/nudges { nudge }
import ./rules/placements { Mark }
import ./rules/small_hints { small_hint }
import ./rules/ways { count_ways }
import ./selection
import ./words { explain_hint, explain_mistake, explain_nudge, explain_small_hint }

pub type Help = nudge | small_hint | hint
pub data Advice { text: Text, ringed: List<Int> = [], is_about_mistake: Bool = false }

// Advice only holds for the field and the marks that it left behind.
data Given { advice: Advice, place: Place, marks: List<Mark> }

var latest: Given? = none

pub live current: Advice? = match @latest {
  some(given) if given.place == game.place and given.marks == game.work.marks => given.advice
  else => none
}

pub live ringed: List<Int> = @current?.ringed else []

// While a mark is wrong, every kind of help reports that, and marks nothing.
pub fn ask_for(help: Help) {
  if game.is_solved { return }
  advice = if furrow_with_wrong_mark(game.puzzle, game.work.marks) is some(index) {
    report_mistake(index)
  } else {
    match help {
      :nudge => give_nudge()
      :small_hint => give_small_hint()
      :hint => give_hint()
    }
  }

  @latest = Given { advice, place: game.place, marks: game.work.marks }
}

fn report_mistake(index: Int) -> Advice {
  selection.select(index)
  Advice { text: explain_mistake(selection.furrow), is_about_mistake: true }
}

fn give_nudge() -> Advice {
  given = nudge(game.puzzle, game.work.marks) else panic("an unsolved field has a nudge")
  selection.select(given.furrow)
  Advice { text: explain_nudge(selection.furrow, given) }
}

fn give_small_hint() -> Advice {
  given = small_hint(game.puzzle, game.work, selection.selected)
    else panic("an unsolved field has a small hint")
  selection.select(given.furrow)
  game.set_marks(given.marks)
  Advice { text: explain_small_hint(selection.furrow, given), ringed: [given.plot] }
}

fn give_hint() -> Advice {
  before = game.work.marks
  some(:forced(index, after)) =
    hint(game.puzzle, before, selection.selected) else panic("an unsolved field has a hint")
  selection.select(index)
  game.set_marks(after)
  filled = selection.furrow.plots.filter(plot => before[plot] != after[plot])
  counts = count_ways(selection.furrow.list, selection.furrow.straighten(before))
  Advice { text: explain_hint(selection.furrow, counts, filled.size), ringed: filled }
}

pub fn rub_out_mistakes() {
  var marks = copy game.work.marks
  for plot in wrong_plots(game.puzzle, game.work.marks) { marks[plot] = :blank }
  game.set_marks(marks)
}
