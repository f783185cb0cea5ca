// The controls of Show ways. They keep their room while it's off, so that the field doesn't jump.
import icons { Icon }
import ./game
import ./showing
import ./words { describe_way, explain_no_way, longest_caption, spell_marks }

pub view WaysView() {
  <div class="ways" role="group" aria-label="Ways">
    <button
      class="show"
      aria-pressed={showing.is_on}
      disabled={game.is_solved}
      on.click={showing.toggle()}
    >
      <Icon name={icons.eye}/>"Show ways"
    </button>
    <StepButton label="Previous way" distance={-1}/>
    <Caption/>
    <StepButton label="Next way" distance={1}/>
    <button disabled={showing.way is none} on.click={showing.sow_way()}>
      <Icon name={icons.sprout}/>"Sow this way"
    </button>
  </div>
}

view StepButton(label: Str, distance: Int) {
  <button
    class="icon"
    aria-label={label}
    data-tip={label}
    disabled={showing.way is none}
    on.click={showing.step(distance)}
  >
    <Icon name={if distance < 0 { icons.chevron_left } else { icons.chevron_right }}/>
  </button>
}

view Caption() {
  <div
    class="telling keeps-room"
    data-longest={longest_caption}
    aria-live="polite"
    aria-atomic="true"
  >
    if showing.way is some(way) {
      <p class="caption">{describe_way(way, showing.position, showing.offered.size)}</p>
      <p class="sr-only">"From A to B: {spell_marks(way.marks())}"</p>
    } else if showing.is_on {
      <p class="caption">{explain_no_way(showing.fitting)}</p>
    } else {
      <p class="muted">"Ways are hidden"</p>
    }
  </div>
}
