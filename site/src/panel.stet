import icons { Icon }
import ./advice
import ./example_view { Example }
import ./game
import ./rules/plowing { Team }
import ./rules/work { Work }
import ./selection
import ./words { team_name }

pub view Panel(on.open_farm, on.open_help) {
  <div class="panel">
    <header class="masthead parchment">
      <h1>"Turning at the Hedge"</h1>
      <h2>{game.place.title()}</h2>
      <button class="small" on.click={on.open_farm()}><Icon name={icons.map}/>"Fields"</button>
    </header>
    <div class="controls parchment">
      <Tools/>
      <Teams/>
      <Moves/>
      <Guidance/>
      <button class="ghost" on.click={on.open_help()}>
        <Icon name={icons.book_open}/>"How to play"
      </button>
    </div>
  </div>
}

view Tools() {
  <div class="segmented" role="group" aria-label="Tool">
    <button aria-pressed={game.tool == :sown} on.click={game.choose_tool(:sown)}>
      <Icon name={icons.wheat}/>"Sow"
    </button>
    <button aria-pressed={game.tool == :bare} on.click={game.choose_tool(:bare)}>
      <Icon name={icons.x}/>"Cross off"
    </button>
  </div>
}

view Teams() {
  <div class="segmented" role="group" aria-label="Ox team">
    for team in Team.all {
      <button
        class="team {team.name}"
        aria-pressed={selection.team == team}
        on.click={selection.choose_team(team)}
      >
        <Icon name={if team == :east_west { icons.move_horizontal } else { icons.move_vertical }}/>
        {team_name(team)}
      </button>
    }
  </div>
}

view Moves() {
  <div class="moves">
    <div class="asking">
      <button class="nudge" disabled={game.is_solved} on.click={advice.ask_for(:nudge)}>
        <Icon name={icons.pointer}/>"Nudge"
      </button>
      <button class="small-hint" disabled={game.is_solved} on.click={advice.ask_for(:small_hint)}>
        <Icon name={icons.sparkle}/>"Small hint"
      </button>
      <button class="hint" disabled={game.is_solved} on.click={advice.ask_for(:hint)}>
        <Icon name={icons.lightbulb}/>"Hint"
      </button>
    </div>
    <div class="undoing">
      <button
        class="icon"
        aria-label="Undo"
        data-tip="Undo"
        disabled={not game.can_undo}
        on.click={game.undo_move()}
      >
        <Icon name={icons.undo_2}/>
      </button>
      <button
        class="icon"
        aria-label="Redo"
        data-tip="Redo"
        disabled={not game.can_redo}
        on.click={game.redo_move()}
      >
        <Icon name={icons.redo_2}/>
      </button>
      <button
        class="icon"
        aria-label="Start over"
        data-tip="Start over"
        disabled={game.work == Work(game.puzzle)}
        on.click={game.start_over()}
      >
        <Icon name={icons.eraser}/>
      </button>
    </div>
  </div>
}

// The introduction is the longest of these, and keeps its room while another is shown in its place.
view Guidance() {
  <div class="guidance keeps-room" role="status">
    <div class="introduction" class.unseen={game.is_solved or advice.current is not none}>
      <p>
        "Click or drag to sow the field. Each sign lists the sown runs along one winding furrow. "
        "Runs have a gap between them, and may bend around a turn."
      </p>
      <p>
        <strong>"Nobody saw which end the oxen started from,"</strong>
        " so a list may read from A or from B."
      </p>
      <Example/>
    </div>
    if game.is_solved {
      <div class="advice">
        <h3>"{game.place.title()} has sprouted!"</h3>
        <p>"Every furrow matches its list, and you’ve a fine crop of {game.place.crop().name}."</p>
        <button class="primary" on.click={game.go_to(game.diary.next_after(game.place))}>
          "Next field"<Icon name={icons.arrow_right}/>
        </button>
      </div>
    } else if advice.current is some(given) {
      if given.is_about_mistake {
        <Report text={given.text}/>
      } else {
        <div class="advice"><p>{given.text}</p></div>
      }
    }
  </div>
}

// report.css places this, since on a small screen it lies over other parts of the page.
view Report(text: Str) {
  <div class="report">
    <div class="advice mistake">
      <p>{text}</p>
      <button class="small" on.click={advice.rub_out_mistakes()}>"Rub out wrong marks"</button>
    </div>
  </div>
}
