// Everything is drawn in units of one plot, and scaled to fit its canvas afterward.
import ../rules/land { Land }

pub data Point { x: F64, y: F64 }

pub fn Point.new(x: F64, y: F64) -> Point { Point { x, y } }
pub fn Point.plus(self, x: F64, y: F64) -> Point { Point(@x + x, @y + y) }

pub fn Point.toward(self, other: Point, share: F64) -> Point {
  @plus((other.x - @x) * share, (other.y - @y) * share)
}

pub fn Point.angle_to(self, other: Point) -> F64 { (other.y - @y).atan2(other.x - @x) }

// Points along the way to `other`, no more than a quarter of a plot apart.
pub fn Point.steps_to(self, other: Point) -> List<Point> {
  count = (4.0 * (other.x - @x).hypot(other.y - @y)).ceil().to_int_clamped(1, 1000)
  List.filled_by(count, step => @toward(other, F64(step + 1) / F64(count)))
}

pub fn middle_of(land: Land, plot: Int) -> Point {
  Point(F64(land.column(plot)) + 0.5, F64(land.row(plot)) + 0.5)
}

pub data Area { left: F64, top: F64, width: F64, height: F64 }

pub fn Area.right(self) -> F64 { @left + @width }
pub fn Area.bottom(self) -> F64 { @top + @height }
pub fn Area.middle(self) -> Point { Point(@left + @width / 2.0, @top + @height / 2.0) }

pub fn Area.joined(self, other: Area) -> Area {
  (left, top) = (min(@left, other.left), min(@top, other.top))
  Area {
    left,
    top,
    width: max(@right(), other.right()) - left,
    height: max(@bottom(), other.bottom()) - top,
  }
}

// How many pixels a plot takes when this area is centered in a canvas, as large as it will go.
pub fn Area.scale_in(self, width: F64, height: F64) -> F64 { min(width / @width, height / @height) }

// The point that's drawn at a pixel of such a canvas.
pub fn Area.point_at(self, pixel: Point, width: F64, height: F64) -> Point {
  scale = @scale_in(width, height)
  @middle().plus((pixel.x - width / 2.0) / scale, (pixel.y - height / 2.0) / scale)
}

// A number from 0 to 1 that looks random, but is the same each time that a thing is drawn.
pub fn noise(at: Point, salt: Int) -> F64 {
  wave = (at.x * 127.1 + at.y * 311.7 + F64(salt) * 74.7).sin() * 43758.5453
  wave - wave.floor()
}

pub fn Point.jittered(self, salt: Int, spread: F64) -> Point {
  @plus((noise(self, 2 * salt) - 0.5) * spread, (noise(self, 2 * salt + 1) - 0.5) * spread)
}
