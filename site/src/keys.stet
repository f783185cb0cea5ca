// Everything in a field can be done from the keyboard.
import widgets/shortcuts { Command }
import ./advice
import ./game
import ./rules/land { Step }
import ./rules/placements { Mark }
import ./rules/runs { End }
import ./selection
import ./showing

pub type Action =
  | move(Step)
  | along(Int)
  | mark(Mark)
  | other_team
  | note_start(End)
  | nudge
  | small_hint
  | hint
  | show_ways
  | step_way(Int)
  | sow_way
  | undo
  | redo

pub const commands: List<Command<Action>> = [
  Command { id: :mark(:sown), label: "Sow", keys: "s" },
  Command { id: :mark(:bare), label: "Cross off", keys: "x" },
  Command { id: :other_team, label: "Change team", keys: "t" },
  Command { id: :nudge, label: "Nudge", keys: "n" },
  Command { id: :small_hint, label: "Small hint", keys: "m" },
  Command { id: :hint, label: "Hint", keys: "h" },
  Command { id: :show_ways, label: "Show ways", keys: "w" },
  Command { id: :step_way(-1), label: "Previous way", keys: "[" },
  Command { id: :step_way(1), label: "Next way", keys: "]" },
  Command { id: :sow_way, label: "Sow this way", keys: "p" },
  Command { id: :note_start(:a), label: "Starts at A", keys: "a" },
  Command { id: :note_start(:b), label: "Starts at B", keys: "b" },
  Command { id: :along(-1), label: "Step toward A", keys: "," },
  Command { id: :along(1), label: "Step toward B", keys: "." },
  Command { id: :move(Step { east: 0, south: -1 }), label: "Step north", keys: "up" },
  Command { id: :move(Step { east: 0, south: 1 }), label: "Step south", keys: "down" },
  Command { id: :move(Step { east: -1, south: 0 }), label: "Step west", keys: "left" },
  Command { id: :move(Step { east: 1, south: 0 }), label: "Step east", keys: "right" },
  Command { id: :undo, label: "Undo", keys: "mod+z" },
  Command { id: :redo, label: "Redo", keys: "mod+shift+z" },
]

var listener = shortcuts.Listener()

// Only steps repeat while their key is held, or a mark would flicker and hints would run on.
pub fn press(event: KeyEvent) {
  chosen = @listener.press(event, commands) else return
  if not event.repeat or chosen is :move(_) | :along(_) | :step_way(_) | :undo | :redo {
    perform(chosen)
  }
}

fn perform(chosen: Action) {
  // The bracket follows the mouse, and these keys act wherever the bracket is.
  if chosen is :move(_) | :along(_) | :mark(_) | :other_team {
    selection.move_to(selection.pointed)
  }

  match chosen {
    :move(step) => selection.move_by(step)
    :along(distance) => selection.move_along(distance)
    :mark(mark) => game.toggle_mark(selection.cursor, mark)
    :other_team => selection.choose_team(selection.team.other())
    :note_start(end) => game.toggle_start(selection.selected, end)
    :nudge => advice.ask_for(:nudge)
    :small_hint => advice.ask_for(:small_hint)
    :hint => advice.ask_for(:hint)
    :show_ways => showing.toggle()
    :step_way(distance) => showing.step(distance)
    :sow_way => showing.sow_way()
    :undo => game.undo_move()
    :redo => game.redo_move()
  }
}
