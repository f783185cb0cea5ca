// One plot's worth of each crop. It's rooted at the origin and grows up the screen, and its flowers
// or fruit swell as `ripeness` goes from 0 to 1.
import math { tau }
import ../rules/farm { Crop }
import ./geometry { Point }
import ./pen { Pen }

const root = Point { x: 0.0, y: 0.0 }
const leaf_green = "#6fae45"
const dark_green = "#478535"

pub fn draw_crop(pen: Pen, crop: Crop, ripeness: F64) {
  match crop {
    :wheat => draw_stalks(pen, 5, "#b5bd52", ripeness, () => draw_ear(pen, "#f6d46c", "#dba63c"))
    :lavender => draw_stalks(pen, 7, "#8fb586", ripeness, () => draw_ear(pen, "#c0a2f0", "#8b67d1"))
    :poppies => draw_stalks(pen, 3, leaf_green, ripeness, () => draw_poppy(pen))
    :sunflowers => draw_stalks(pen, 1, leaf_green, ripeness, () => draw_sunflower(pen))
    :cabbages => draw_rosette(pen, "#4c9468", ripeness, () => draw_cabbage(pen))
    :pumpkins => draw_rosette(pen, dark_green, ripeness, () => draw_pumpkin(pen))
  }
}

fn draw_stalks(pen: Pen, count: Int, color: Str, ripeness: F64, draw_head: fn()) {
  for side in [-1.0, 1.0] {
    pen.oval(Point(0.18 * side, -0.08), 0.2, 0.07, dark_green, angle: -0.45 * side)
  }

  for stalk in 0..count {
    lean = (F64(stalk) + 0.5) / F64(count) - 0.5
    tip = Point(0.68 * lean, -0.5 + 0.25 * lean.abs() - 0.07 * F64(stalk % 2))
    pen.line([Point(0.2 * lean, 0.0), tip], 0.03 + 0.03 / F64(count), color)
    pen.placed(tip, lean, ripeness, draw_head)
  }
}

fn draw_rosette(pen: Pen, color: Str, ripeness: F64, draw_heart: fn()) {
  middle = Point(0.0, -0.3)
  pen.placed(middle, 0.3, 1.0, () => {
    draw_petals(pen, 6, 0.24, 0.185, 0.165, "#26492c")
    draw_petals(pen, 6, 0.24, 0.17, 0.135, color)
    draw_petals(pen, 6, 0.24, 0.13, 0.012, "#b9dfa5")
  })

  pen.placed(middle, 0.0, ripeness, draw_heart)
}

fn draw_petals(pen: Pen, count: Int, distance: F64, length: F64, width: F64, color: Str) {
  for petal in 0..count {
    angle = tau * F64(petal) / F64(count)
    pen.oval(
      Point(distance * angle.cos(), distance * angle.sin()),
      length,
      width,
      color,
      angle: angle,
    )
  }
}

fn draw_ear(pen: Pen, light: Str, dark: Str) {
  pen.oval(Point(0.0, -0.2), 0.025, 0.06, light)
  for y in [-0.13, -0.05, 0.03] {
    pen.oval(Point(-0.032, y), 0.03, 0.056, light, angle: -0.5)
    pen.oval(Point(0.032, y), 0.03, 0.056, dark, angle: 0.5)
  }
}

fn draw_poppy(pen: Pen) {
  draw_petals(pen, 5, 0.08, 0.085, 0.085, "#c9261f")
  draw_petals(pen, 4, 0.055, 0.07, 0.062, "#f4503a")
  pen.disc(root, 0.042, "#2a1a20")
}

fn draw_sunflower(pen: Pen) {
  draw_petals(pen, 11, 0.22, 0.125, 0.055, "#e8a317")
  draw_petals(pen, 12, 0.19, 0.115, 0.042, "#ffd738")
  pen.disc(root, 0.135, "#55330f")
  draw_petals(pen, 7, 0.075, 0.016, 0.016, "#a3702a")
}

fn draw_cabbage(pen: Pen) {
  draw_petals(pen, 5, 0.14, 0.135, 0.15, "#38754f")
  draw_petals(pen, 5, 0.14, 0.12, 0.13, "#7dbd7c")
  pen.disc(root, 0.17, "#5ba167")
  pen.disc(root, 0.155, "#b4df9b")
  pen.oval(Point(-0.035, -0.02), 0.1, 0.13, "#d7f0bb", angle: 0.4)
}

fn draw_pumpkin(pen: Pen) {
  for x in [-0.15, 0.15, -0.07, 0.07, 0.0] {
    pen.oval(Point(x, 0.02), 0.1 + 0.35 * x.abs(), 0.235 - 0.15 * x.abs(), "#b8520f")
    pen.oval(Point(x, 0.015), 0.085 + 0.35 * x.abs(), 0.22 - 0.15 * x.abs(), "#f58b23")
  }

  pen.line([Point(0.0, -0.17), Point(0.01, -0.25), Point(0.06, -0.29)], 0.055, "#5d4a1e")
}
