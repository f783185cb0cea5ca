// The field is two canvases, so that the scenery needn't be drawn again for every move.
import browser
import ./advice
import ./draw/field { Focus, draw_ends, draw_field, draw_sprouted_field }
import ./draw/pen { Pen }
import ./draw/scenery { draw_scenery }
import ./draw/signs { number_size, sign_for, whole_scene }
import ./game
import ./plot_canvas { Pixels, PlotCanvas }
import ./rules/furrows { Furrow, standing }
import ./selection
import ./showing
import ./sprouting
import ./words { describe_plot, spell_list, team_name }

var pixels = Pixels {}
var wipes = 0  // A canvas comes back blank when the browser restarts its graphics.
live scene = whole_scene(game.puzzle)

live focus = Focus {
  selected: selection.furrow,
  crossing: game.puzzle.furrows[selection.crossing],
  pointed: selection.pointed,
  ringed: advice.ringed,
  way: showing.way,
}

task paint_scenery {
  restart on game.puzzle, @pixels, @wipes

  await next_draw()
  pen = Pen.fitted(document.element("canvas#scenery"), @scene) else return
  draw_scenery(pen, game.puzzle)
}

task paint_field {
  restart on game.puzzle, game.marks, game.work.starts, @focus, sprouting.current, @pixels, @wipes

  await next_draw()
  pen = Pen.fitted(document.element("canvas#field"), @scene) else return
  if sprouting.current is some(harvest) {
    draw_sprouted_field(pen, game.puzzle, selection.team, harvest)
  } else {
    draw_field(pen, game.puzzle, game.marks, @focus)
    draw_ends(pen, game.puzzle, game.work.starts, selection.furrow)
  }
}

pub view FieldView() {
  <div class="pasture">
    <p class="sr-only" aria-live="polite">
      {describe_plot(game.puzzle.land, selection.cursor, game.marks)}
    </p>
    <div
      class="scene"
      style.--columns={@scene.width}
      style.--rows={@scene.height}
      style.--number={number_size(game.puzzle.land)}
    >
      <canvas
        id="scenery"
        aria-hidden="true"
        on.mount={element.on_contextrestored(_ => @wipes += 1)}
      ></canvas>
      <PlotCanvas
        id="field"
        aria-label="The field"
        area={@scene}
        plots={game.puzzle.land.rows()}
        on.resize={@pixels = value}
        on.wipe={@wipes += 1}
      />
      for index, furrow in game.puzzle.furrows key index {
        <SignBoard furrow={furrow} index={index}/>
      }
    </div>
  </div>
}

view SignBoard(furrow: Furrow, index: Int) {
  live board = sign_for(game.puzzle.land, furrow).board
  live marks = furrow.straighten(game.marks)
  live status = standing(furrow.list, @marks)

  <button
    class="sign plain {furrow.team.name} {@status.name}"
    class.crossing={index == selection.crossing and not game.is_solved}
    aria-pressed={index == selection.selected}
    aria-label="{team_name(furrow.team)} furrow: {spell_list(furrow.list)}, {@status.name}"
    style.left="{100.0 * (@board.left - @scene.left) / @scene.width}%"
    style.top="{100.0 * (@board.top - @scene.top) / @scene.height}%"
    style.width="{100.0 * @board.width / @scene.width}%"
    style.height="{100.0 * @board.height / @scene.height}%"
    on.click={selection.select(index)}
  >
    for at, run in furrow.list key at {
      <span>"{run}"</span>
    }
  </button>
}
