// A canvas whose plots can be marked with a mouse, a pen or a finger.
import ./canvas { Canvas, Pixels }
import ./drag
import ./draw/geometry { Area, Point }
import ./draw/pen { Pen }
import ./game
import ./pinch { is_extra_finger }
import ./selection
import ./titled_dialog { repeats_dialog_press }

// `plots` has a row for each unit down from the origin, and gives the plot that's drawn in each
// unit of that row. The other parameters are a Canvas's.
pub view PlotCanvas<T: Copy + Equal + Owned>(
  picture: T,
  draw: later nonblocking fn(Pen, T),
  area: Area,
  plots: [List<Int?>],
  on.resize: Pixels,
  ...Canvas,
) {
  // How far the last drag on this canvas has got. It's none once that drag may take no more plots.
  var reached: Point? = none

  // Other plots have come under the pointer, as they do when the strip shows another furrow. The
  // drag keeps those that it has, and is still saved when it's let go.
  task stop_drag {
    restart on plots

    @reached = none
  }

  fn point_of(event: PointerEvent) -> Point {
    area.point_at(Point(event.x, event.y), event.width, event.height)
  }

  fn plot_at(point: Point) -> Int? {
    row = try plots.get(try point.y.floor().to_int())
    try row.get(try point.x.floor().to_int())
  }

  fn press(event: PointerEvent) {
    if drag.is_under_way or event.button is not (0 | 2) { return }
    if repeats_dialog_press(event) or is_extra_finger(event) { return }
    plot = plot_at(point_of(event)) else return
    selection.move_to(plot)
    if not game.can_begin_stroke { return }
    drag.begin(event, plot)
    @reached = point_of(event)
  }

  fn move(event: PointerEvent) {
    selection.hover(plot_at(point_of(event)))
    if not drag.is_held_by(event) { return }
    from = @reached else return

    // A quick hand crosses several plots between two events.
    for point in from.steps_to(point_of(event)) {
      if plot_at(point) is some(plot) { game.extend_stroke(plot) }
    }

    @reached = point_of(event)
  }

  <Canvas
    class="plots"
    role="img"
    picture={picture}
    draw={draw}
    area={area}
    on.resize={on.resize(value)}
    on.pointerdown={press(event)}
    on.pointermove={move(event)}
    on.pointerleave={selection.hover(none)}
    on.pointerup={if drag.is_held_by(event) { drag.finish() }}
    on.pointercancel={if drag.is_held_by(event) { drag.call_off() }}
    on.lostpointercapture={if drag.is_held_by(event) { drag.call_off() }}
    on.contextmenu.prevent={}
    ...
  />
}
