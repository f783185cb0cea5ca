// Which pointer is making the stroke. The page has one stroke at a time, on whichever canvas.
import ./game

data Pointer { id: Int, is_finger: Bool }

var holder: Pointer? = none
pub live is_under_way = @holder is not none
pub live is_by_finger = @holder?.is_finger == true

pub fn is_held_by(event: PointerEvent) -> Bool { @holder?.id == event.id }

pub fn begin(event: PointerEvent, plot: Int) {
  @holder = Pointer { id: event.id, is_finger: event.touch }
  game.begin_stroke(plot, uses_other_tool: event.button == 2 or event.shift)
}

pub fn finish() {
  @holder = none
  game.end_stroke()
}

pub fn call_off() {
  @holder = none
  game.drop_stroke()
}
