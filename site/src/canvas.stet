// Every canvas on the page is one of these.
import browser
import ./draw/geometry { Area }
import ./draw/pen { Pen }

pub data Pixels { width: F64, height: F64 }

// Keeps a picture drawn, with `area` centered in the canvas. `picture` has to hold all that `draw`
// reads, since no other change of state has it drawn again. `on.resize` is sent each size that it's
// drawn for. A canvas that `stretches` is measured just once, so a resize doesn't draw it again.
pub view Canvas<T: Copy + Equal + Owned>(
  picture: T,
  draw: later nonblocking fn(Pen, T),
  area: Area,
  stretches: Bool = false,
  on.resize: Pixels,
  ...canvas,
) {
  var mounted: HTMLCanvasElement? = none
  var size: Pixels? = none  // This is none until the browser has laid the canvas out.

  task paint {
    run while @size is not none
    restart on picture, area, @size

    await next_draw()
    element = @mounted else panic("a canvas that has a size is on the page")
    pen = Pen.fitted(element, area) else return
    draw(pen, picture)
  }

  fn watch(element: HTMLCanvasElement) {
    @mounted = element
    ResizeObserver(_ => measure(element)).observe(element)

    // A canvas comes back blank when the browser restarts its graphics.
    element.on_contextrestored(_ => paint.restart())
  }

  fn measure(element: HTMLCanvasElement) {
    if stretches and @size is not none { return }
    measured = Pixels { width: F64(element.client_width), height: F64(element.client_height) }
    @size = measured
    on.resize(measured)
  }

  <canvas on.mount={watch(element)} ...></canvas>
}
