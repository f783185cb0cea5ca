// A canvas whose plots can be marked with a mouse, a pen or a finger.
import browser
import ./canvas { Canvas, Pixels }
import ./draw/geometry { Area, Point }
import ./game
import ./selection
import ./titled_dialog { repeats_dialog_press }
import ./draw/pen { Pen }

// A drag that's stopped takes no more plots, but is still saved when it's let go.
data Drag {
  pointer: Int,
  is_finger: Bool,
  is_in_strip: Bool,
  is_stopped: Bool = false,
  last: Point,
}

// The field and the strip share this, since there's one stroke at a time.
var drag: Drag? = none

// The strip now has another furrow's plots under the pointer.
task stop_drag_in_strip {
  restart on selection.selected

  if edit @drag is some(held) and held.is_in_strip { held.is_stopped = true }
}

// This has to hear every press on the page. Two fingers are a pinch wherever the second one lands,
// and once the first has dragged, the browser zooms without canceling it.
pub fn call_off_for_pinch(event: PointerEvent) {
  if is_extra_finger(event) and @drag?.is_finger == true {
    @drag = none
    game.drop_stroke()
  }
}

fn is_extra_finger(event: PointerEvent) -> Bool {
  event.touch and browser.event_of(event.handle)?.as<browser.PointerEvent>()?.is_primary == false
}

// `plots` has a row for each unit down from the origin, and gives the plot that's drawn in each
// unit of that row. The other parameters are a Canvas's.
pub view PlotCanvas<T: Copy + Equal + Owned>(
  picture: T,
  draw: later nonblocking fn(Pen, T),
  area: Area,
  plots: [List<Int?>],
  is_strip: Bool = false,
  on.resize: Pixels,
  ...Canvas,
) {
  fn point_of(event: PointerEvent) -> Point {
    area.point_at(Point(event.x, event.y), event.width, event.height)
  }

  fn plot_at(point: Point) -> Int? {
    row = try plots.get(try point.y.floor().to_int())
    try row.get(try point.x.floor().to_int())
  }

  fn press(event: PointerEvent) {
    if @drag is not none or event.button is not (0 | 2) or repeats_dialog_press(event) { return }
    if is_extra_finger(event) { return }
    plot = plot_at(point_of(event)) else return
    selection.move_to(plot)
    if not game.can_begin_stroke { return }
    @drag = Drag {
      pointer: event.id,
      is_finger: event.touch,
      is_in_strip: is_strip,
      last: point_of(event),
    }

    game.begin_stroke(plot, uses_other_tool: event.button == 2 or event.shift)
  }

  fn move(event: PointerEvent) {
    selection.hover(plot_at(point_of(event)))
    drag_so_far = @drag else return
    if drag_so_far.pointer != event.id or drag_so_far.is_stopped { return }

    // A quick hand crosses several plots between two events.
    for point in drag_so_far.last.steps_to(point_of(event)) {
      if plot_at(point) is some(plot) { game.extend_stroke(plot) }
    }

    @drag = Drag { ..drag_so_far, last: point_of(event) }
  }

  fn release(event: PointerEvent, is_canceled: Bool) {
    if @drag?.pointer != event.id { return }
    @drag = none
    if is_canceled { game.drop_stroke() } else { game.end_stroke() }
  }

  <Canvas
    class="plots"
    role="img"
    picture={picture}
    draw={draw}
    area={area}
    on.resize={on.resize(value)}
    on.pointerdown={press(event)}
    on.pointermove={move(event)}
    on.pointerleave={selection.hover(none)}
    on.pointerup={release(event, is_canceled: false)}
    on.pointercancel={release(event, is_canceled: true)}
    on.lostpointercapture={release(event, is_canceled: true)}
    on.contextmenu.prevent={}
    ...
  />
}
