import icons { Icon }
import ./advice
import ./draw/harvest { Harvest }
import ./draw/pen { Pen }
import ./draw/strip { Strip }
import ./game
import ./plot_canvas { PlotCanvas }
import ./rules/placements { Mark }
import ./rules/runs { End }
import ./rules/ways { Way }
import ./selection
import ./showing
import ./sprouting
import ./ways_view { WaysView }
import ./words {
  describe_furrow, describe_row, longest_furrow_description, longest_strip_heading, spell_marks,
  strip_heading,
}

data StripPicture {
  strip: Strip,
  marks: List<Mark>,
  start: End?,
  pointed: Int,
  ringed: List<Int>,
  way: Way?,
  rows: List<(End, List<Mark>?)>?,  // While Show ways is on, these take the rulers' place.
  harvest: Harvest?,
}

fn draw_picture(pen: Pen, shown: StripPicture) {
  strip = shown.strip
  if shown.harvest is some(harvest) {
    harvest.draw_soil(pen, strip.furrow, strip.route())
    harvest.draw_growth(pen, strip.furrow, strip.route())
  } else {
    strip.draw(pen, shown.marks, shown.way, shown.pointed, shown.ringed)
  }

  strip.draw_ends(pen, shown.start)
  if shown.rows is some(rows) {
    for (end, agreed) in rows { strip.draw_row(pen, end, agreed) }
  } else {
    crops = shown.harvest.map(harvest => strip.furrow.straighten(harvest.sowing))
    strip.draw_rulers(pen, shown.start, crops)
  }
}

// A narrow strip has larger lettering for its plots' size, so that it can still be read.
var pixels_wide = 0.0
live straightened = Strip(game.puzzle.land, selection.furrow, @pixels_wide)
live marks = selection.furrow.straighten(game.marks)

// This is the player's own note until the field is solved, and after that it's the truth.
live start = if game.is_solved {
  selection.furrow.start_in(game.puzzle.sowing)
} else {
  game.work.starts[selection.selected]
}

live picture = StripPicture {
  strip: @straightened,
  marks: @marks,
  start: @start,
  pointed: selection.pointed,
  ringed: advice.ringed,
  way: showing.way,
  rows: if showing.is_on { some(showing.rows) } else { none },
  harvest: sprouting.current,
}

pub view StripView() {
  <section class="strip parchment {selection.team.name}">
    <header>
      <StartButton end={:a}/>
      <hgroup>
        <h3 class="keeps-room" data-longest={longest_strip_heading}>
          <span>{strip_heading(selection.team)}</span>
        </h3>
        <p class="keeps-room" data-longest={longest_furrow_description}>
          <span>{describe_furrow(@marks.size, @straightened.turns.size)}</span>
        </p>
      </hgroup>
      <StartButton end={:b}/>
    </header>
    <div class="strip-canvas">
      <PlotCanvas
        id="strip"
        aria-label="From A to B: {spell_marks(@marks)}"
        picture={@picture}
        draw={draw_picture}
        area={@straightened.area()}
        plots={[selection.furrow.plots.map(plot => some(plot))]}
        on.resize={@pixels_wide = value.width}
      />
      if showing.is_on {
        for (end, agreed) in showing.rows key end {
          <p class="sr-only">{describe_row(end, agreed)}</p>
        }
      }
    </div>
    <WaysView/>
  </section>
}

view StartButton(end: End) {
  <button
    class="start"
    aria-pressed={@start == end}
    disabled={game.is_solved}
    on.click={game.toggle_start(selection.selected, end)}
  >
    if end == :b { <Icon name={icons.arrow_left}/> }
    "Starts at {end.letter}"
    if end == :a { <Icon name={icons.arrow_right}/> }
  </button>
}
