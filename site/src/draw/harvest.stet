// A solved field. The oxen walk their furrows again, from the end that each list was written from,
// and the crop comes up behind them.
import ../rules/farm { Crop }
import ../rules/furrows { Furrow }
import ./crops { draw_crop }
import ./geometry { Point, noise }
import ./ox { draw_ox }
import ./pen { Pen }
import ./plots { draw_ridge, draw_seeds }

// `seconds` is the time since the field was solved.
pub data Harvest { crop: Crop, sowing: List<Bool>, seconds: F64 }

const walking_seconds = 4.0
const growing_seconds = 1.6

// By this time the breeze has died down too, and there's no more to animate.
pub const harvest_seconds = 12.0

pub fn Harvest.draw_soil(self, pen: Pen, furrow: Furrow, route: [Point]) {
  draw_ridge(pen, route)
  for at, plot in furrow.plots {
    if @sowing[plot] { draw_seeds(pen, route[at]) }
  }
}

pub fn Harvest.draw_growth(self, pen: Pen, furrow: Furrow, route: [Point]) {
  var walk: List<Point> = route, sown = furrow.straighten(@sowing)
  if furrow.start_in(@sowing) == :b {
    walk.reverse()
    sown.reverse()
  }

  for at, middle in walk {
    passed = walking_seconds * F64(at + 1) / F64(walk.size)
    if sown[at] {
      @draw_plant(pen, middle, (@seconds - passed) / growing_seconds)
    }
  }

  if @seconds < walking_seconds { @draw_walker(pen, furrow, walk) }
}

fn Harvest.draw_plant(self, pen: Pen, middle: Point, growth: F64) {
  if growth <= 0.0 { return }
  breeze = 0.12 * (1.0 - @seconds / harvest_seconds)
  lean = breeze * (2.2 * @seconds - 0.7 * middle.x).sin() + 0.2 * (noise(middle, 1) - 0.5)
  size = eased(1.6 * growth) * (1.0 + 0.12 * noise(middle, 2))
  pen.placed(
    middle.plus(0.0, 0.32),
    lean,
    size,
    () => draw_crop(pen, @crop, eased(2.0 * growth - 1.0)),
  )
}

fn Harvest.draw_walker(self, pen: Pen, furrow: Furrow, walk: [Point]) {
  distance = F64(walk.size - 1) * @seconds / walking_seconds
  (tail, nose) = (along(walk, distance - 0.4), along(walk, distance + 0.4))
  size = eased(4.0 * min(@seconds, walking_seconds - @seconds))
  pen.placed(tail.toward(nose, 0.5), tail.angle_to(nose), 1.1 * size, () => {
    draw_ox(pen, furrow.team, stride: (14.0 * @seconds).sin())
  })
}

// The point that's `distance` plots along a walk, or else the nearer end of it.
fn along(walk: [Point], distance: F64) -> Point {
  last = walk.size - 1
  at = distance.floor().to_int_clamped(0, last)
  walk[at].toward(walk[min(at + 1, last)], (distance - F64(at)).clamp(0.0, 1.0))
}

fn eased(progress: F64) -> F64 {
  left = 1.0 - progress.clamp(0.0, 1.0)
  1.0 - left * left
}
