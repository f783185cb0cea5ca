// The field that's being played, and everything that the player can do to it.
import ./rules/farm { Place }

pub var place = Place.farm(0)
pub live puzzle = @place.puzzle()
