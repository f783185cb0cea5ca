// The field is two canvases, so that the scenery needn't be drawn again for every move.
import ./advice
import ./canvas { Canvas }
import ./draw/field { Focus, draw_ends, draw_field, draw_sprouted_field }
import ./draw/harvest { Harvest }
import ./draw/pen { Pen }
import ./draw/scenery { draw_scenery }
import ./draw/signs { number_size, sign_for, whole_scene }
import ./game
import ./plot_canvas { PlotCanvas }
import ./rules/furrows { Furrow, standing }
import ./rules/placements { Mark }
import ./rules/puzzle { Puzzle }
import ./rules/runs { End }
import ./selection
import ./showing
import ./sprouting
import ./words { describe_plot, spell_list, team_name }

data FieldPicture {
  puzzle: Puzzle,
  marks: List<Mark>,
  starts: List<End?>,
  focus: Focus,
  harvest: Harvest?,
}

fn draw_picture(pen: Pen, shown: FieldPicture) {
  if shown.harvest is some(harvest) {
    draw_sprouted_field(pen, shown.puzzle, shown.focus.selected.team, harvest)
  } else {
    draw_field(pen, shown.puzzle, shown.marks, shown.focus)
    draw_ends(pen, shown.puzzle, shown.starts, shown.focus.selected)
  }
}

live scene = whole_scene(game.puzzle)

live focus = Focus {
  selected: selection.furrow,
  crossing: game.puzzle.furrows[selection.crossing],
  pointed: selection.pointed,
  ringed: advice.ringed,
  way: showing.way,
}

live picture = FieldPicture {
  puzzle: game.puzzle,
  marks: game.marks,
  starts: game.work.starts,
  focus: @focus,
  harvest: sprouting.current,
}

pub view FieldView() {
  <div class="pasture">
    <p class="sr-only" aria-live="polite">
      {describe_plot(game.puzzle.land, selection.cursor, game.marks)}
    </p>
    <div
      class="scene"
      style.--columns={@scene.width}
      style.--rows={@scene.height}
      style.--number={number_size(game.puzzle.land)}
    >
      <Canvas
        id="scenery"
        class="scenery"
        aria-hidden="true"
        picture={game.puzzle}
        draw={draw_scenery}
        area={@scene}
      />
      <PlotCanvas
        id="field"
        aria-label="The field"
        picture={@picture}
        draw={draw_picture}
        area={@scene}
        plots={game.puzzle.land.rows()}
      />
      for index, furrow in game.puzzle.furrows key index {
        <SignBoard furrow={furrow} index={index}/>
      }
    </div>
  </div>
}

view SignBoard(furrow: Furrow, index: Int) {
  live board = sign_for(game.puzzle.land, furrow).board
  live marks = furrow.straighten(game.marks)
  live status = standing(furrow.list, @marks)

  <button
    class="sign plain {furrow.team.name} {@status.name}"
    class.crossing={index == selection.crossing and not game.is_solved}
    aria-pressed={index == selection.selected}
    aria-label="{team_name(furrow.team)} furrow: {spell_list(furrow.list)}, {@status.name}"
    style.left="{100.0 * (@board.left - @scene.left) / @scene.width}%"
    style.top="{100.0 * (@board.top - @scene.top) / @scene.height}%"
    style.width="{100.0 * @board.width / @scene.width}%"
    style.height="{100.0 * @board.height / @scene.height}%"
    on.click={selection.select(index)}
  >
    for at, run in furrow.list key at {
      <span>"{run}"</span>
    }
  </button>
}
