// Everything is drawn in units of one plot, and scaled to fit its canvas afterward.
import ../rules/land { Land }

pub data Point { x: F64, y: F64 }

pub fn Point.new(x: F64, y: F64) -> Point { Point { x, y } }
pub fn Point.plus(self, x: F64, y: F64) -> Point { Point(@x + x, @y + y) }

pub fn Point.toward(self, other: Point, share: F64) -> Point {
  @plus((other.x - @x) * share, (other.y - @y) * share)
}

pub fn middle_of(land: Land, plot: Int) -> Point {
  Point(F64(land.column(plot)) + 0.5, F64(land.row(plot)) + 0.5)
}

pub data Area { left: F64, top: F64, width: F64, height: F64 }

pub fn Area.right(self) -> F64 { @left + @width }
pub fn Area.bottom(self) -> F64 { @top + @height }
pub fn Area.middle(self) -> Point { Point(@left + @width / 2.0, @top + @height / 2.0) }

pub fn Area.joined(self, other: Area) -> Area {
  (left, top) = (min(@left, other.left), min(@top, other.top))
  Area {
    left,
    top,
    width: max(@right(), other.right()) - left,
    height: max(@bottom(), other.bottom()) - top,
  }
}

// How many pixels a plot takes when this area is centered in a canvas, as large as it will go.
pub fn Area.scale_in(self, width: F64, height: F64) -> F64 { min(width / @width, height / @height) }

// A number from 0 to 1 that looks random, but is the same each time that a thing is drawn.
pub fn noise(at: Point, salt: Int) -> F64 {
  wave = (at.x * 127.1 + at.y * 311.7 + F64(salt) * 74.7).sin() * 43758.5453
  wave - wave.floor()
}

pub fn Point.jittered(self, salt: Int, spread: F64) -> Point {
  @plus((noise(self, 2 * salt) - 0.5) * spread, (noise(self, 2 * salt + 1) - 0.5) * spread)
}
