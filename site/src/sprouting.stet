// The clock that a solved field sprouts by.
import ./draw/harvest { Harvest, harvest_seconds }
import ./game

var seconds = 0.0

pub live current: Harvest? = if game.is_solved {
  Harvest { crop: game.place.crop(), sowing: game.puzzle.sowing, seconds: @seconds }
} else {
  none
}

task grow {
  restart on game.place, game.is_solved

  @seconds = 0.0
  if not game.is_solved { return }
  if Window.matches_media("(prefers-reduced-motion: reduce)") { @seconds = harvest_seconds }
  began = await Window.next_frame()
  while @seconds < harvest_seconds {
    now = await Window.next_frame()
    @seconds = min((now - began) / 1000.0, harvest_seconds)
  }
}
