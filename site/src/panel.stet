import icons { Icon }
import ./game

pub view Panel() {
  <div class="panel parchment">
    <h1>"Turning at the Hedge"</h1>
    <h2>{game.place.title()}</h2>
    <Tools/>
  </div>
}

view Tools() {
  <div class="segmented" role="group" aria-label="Tool">
    <button aria-pressed={game.tool == :sown} on.click={game.choose_tool(:sown)}>
      <Icon name={icons.wheat}/>"Sow"
    </button>
    <button aria-pressed={game.tool == :bare} on.click={game.choose_tool(:bare)}>
      <Icon name={icons.x}/>"Cross off"
    </button>
  </div>
}
