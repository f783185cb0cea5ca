// The dialog in which a field is chosen.
import icons { Icon }
import ./canvas { Canvas }
import ./draw/field { draw_sprouted_field }
import ./draw/harvest { Harvest, harvest_seconds }
import ./draw/pen { Pen }
import ./draw/scenery { draw_enclosure }
import ./draw/signs { hedged_area }
import ./game
import ./rules/farm { Crop, Place, fields }
import ./rules/generator { Acreage }
import ./rules/puzzle { Puzzle }
import ./titled_dialog { TitledDialog }

const places: List<Place> = List.filled_by(fields.size, index => Place.farm(index))

pub view FarmDialog(on.close) {
  live sprouted = places.count(place => game.diary.has_sprouted(place))

  <TitledDialog title="Choose a field" on.close={on.close()}>
    <h3>"The farm " <small>"{@sprouted} of {places.size} sprouted"</small></h3>
    <div class="fields">
      for place in places key place.title() {
        <FieldCard place={place} on.choose={on.close()}/>
      }
    </div>
    <h3>"Open country " <small>"Solve one, and another takes its place"</small></h3>
    <div class="fields">
      for acreage in Acreage.all {
        for place in game.diary.offered_in_country(acreage) key place.title() {
          <FieldCard place={place} on.choose={on.close()}/>
        }
      }
    </div>
  </TitledDialog>
}

view FieldCard(place: Place, on.choose) {
  live puzzle = place.puzzle()
  live is_half_done = game.diary.is_half_done(place, @puzzle)
  live has_sprouted = game.diary.has_sprouted(place)
  live label = if @has_sprouted { "{place.title()}, sprouted" } else { place.title() }

  <button
    class="field plain"
    aria-label={if @is_half_done { "{@label}, half done" } else { @label }}
    aria-current={place == game.place}
    on.click={
      game.go_to(place)
      on.choose()
    }
  >
    // There are too many cards to draw them all again at each step of a resize.
    <Canvas
      class="thumbnail"
      aria-hidden="true"
      picture={Thumbnail { puzzle: @puzzle, crop: place.crop(), has_sprouted: @has_sprouted }}
      draw={draw_thumbnail}
      area={hedged_area(@puzzle.land)}
      stretches={true}
    />
    <span>
      if @has_sprouted { <Icon name={icons.check}/> }
      {place.title()}
    </span>
    if @is_half_done { <small class="half-done">"Half done"</small> }
  </button>
}

data Thumbnail { puzzle: Puzzle, crop: Crop, has_sprouted: Bool }

fn draw_thumbnail(pen: Pen, shown: Thumbnail) {
  sowing = shown.puzzle.sowing.map(is_sown => is_sown and shown.has_sprouted)
  harvest = Harvest { crop: shown.crop, sowing, seconds: harvest_seconds }
  draw_enclosure(pen, shown.puzzle.land)
  draw_sprouted_field(pen, shown.puzzle, :east_west, harvest)
}
