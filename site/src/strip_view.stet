import browser
import icons { Icon }
import ./advice
import ./draw/pen { Pen }
import ./draw/strip { Strip }
import ./game
import ./plot_canvas { Pixels, PlotCanvas }
import ./rules/runs { End }
import ./selection
import ./showing
import ./sprouting
import ./ways_view { WaysView }
import ./words {
  describe_furrow, describe_row, longest_furrow_description, longest_strip_heading, spell_marks, strip_heading,
}

var pixels = Pixels {}
var wipes = 0
live straightened = Strip(game.puzzle.land, selection.furrow, @pixels.width)
live marks = selection.furrow.straighten(game.marks)

// This is the player's own note until the field is solved, and after that it's the truth.
live start = if game.is_solved {
  selection.furrow.start_in(game.puzzle.sowing)
} else {
  game.work.starts[selection.selected]
}

pub view StripView() {
  task paint {
    restart on @straightened,
      @marks,
      @start,
      selection.pointed,
      advice.ringed,
      showing.is_on,
      showing.way,
      sprouting.current,
      @pixels,
      @wipes

    await next_draw()
    pen = Pen.fitted(document.element("canvas#strip"), @straightened.area()) else return
    if sprouting.current is some(harvest) {
      harvest.draw_soil(pen, selection.furrow, @straightened.route())
      harvest.draw_growth(pen, selection.furrow, @straightened.route())
    } else {
      @straightened.draw(pen, @marks, showing.way, selection.pointed, advice.ringed)
    }

    @straightened.draw_ends(pen, @start)
    if showing.is_on {
      for (end, agreed) in showing.rows { @straightened.draw_row(pen, end, agreed) }
    } else {
      crops = sprouting.current.map(harvest => selection.furrow.straighten(harvest.sowing))
      @straightened.draw_rulers(pen, @start, crops)
    }
  }

  <section class="strip parchment {selection.team.name}">
    <header>
      <StartButton end={:a}/>
      <hgroup>
        <h3 class="keeps-room" data-longest={longest_strip_heading}>
          <span>{strip_heading(selection.team)}</span>
        </h3>
        <p class="keeps-room" data-longest={longest_furrow_description}>
          <span>{describe_furrow(@marks.size, @straightened.turns.size)}</span>
        </p>
      </hgroup>
      <StartButton end={:b}/>
    </header>
    <div class="strip-canvas">
      <PlotCanvas
        id="strip"
        aria-label="From A to B: {spell_marks(@marks)}"
        area={@straightened.area()}
        plots={[selection.furrow.plots.map(plot => some(plot))]}
        is_strip={true}
        on.resize={@pixels = value}
        on.wipe={@wipes += 1}
      />
      if showing.is_on {
        for (end, agreed) in showing.rows key end {
          <p class="sr-only">{describe_row(end, agreed)}</p>
        }
      }
    </div>
    <WaysView/>
  </section>
}

view StartButton(end: End) {
  <button
    class="start"
    aria-pressed={@start == end}
    disabled={game.is_solved}
    on.click={game.toggle_start(selection.selected, end)}
  >
    if end == :b { <Icon name={icons.arrow_left}/> }
    "Starts at {end.letter}"
    if end == :a { <Icon name={icons.arrow_right}/> }
  </button>
}
