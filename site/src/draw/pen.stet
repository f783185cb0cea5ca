// The few shapes that every picture here is made of.
import browser
import math { tau }
import ./geometry { Area, Point }

pub type Pen { context: CanvasRenderingContext2D }

// Wipes a canvas, matches it to the screen's pixels and centers `area` in it.
pub fn Pen.fitted(canvas: HTMLCanvasElement, area: Area) -> Pen? {
  width = (F64(canvas.client_width) * window.device_pixel_ratio).round()
  height = (F64(canvas.client_height) * window.device_pixel_ratio).round()
  canvas.width = width
  canvas.height = height

  context = try canvas.get_context("2d")
  scale = area.scale_in(width, height)
  context.translate(width / 2.0, height / 2.0)
  context.scale(scale, scale)
  context.translate(-area.middle().x, -area.middle().y)
  context.line_cap = :round
  context.line_join = :round
  Pen { context }
}

pub fn Pen.oval(self, at: Point, radius_x: F64, radius_y: F64, color: Str, angle: F64 = 0.0) {
  @context.fill_style = color
  @context.begin_path()
  @context.ellipse(at.x, at.y, radius_x, radius_y, angle, 0, tau)
  @context.fill()
}

pub fn Pen.disc(self, at: Point, radius: F64, color: Str) { @oval(at, radius, radius, color) }

pub fn Pen.circle(self, at: Point, radius: F64, width: F64, color: Str) {
  @context.stroke_style = color
  @context.line_width = width
  @context.begin_path()
  @context.arc(at.x, at.y, radius, 0, tau)
  @context.stroke()
}

// They're filled as one shape, so that no seam shows where two of them meet.
pub fn Pen.squares(self, middles: [Point], side: F64, color: Str) {
  @context.fill_style = color
  @context.begin_path()
  for at in middles {
    @context.rect(at.x - side / 2.0, at.y - side / 2.0, side, side)
  }

  @context.fill()
}

pub fn Pen.line(self, points: [Point], width: F64, color: Str) {
  if points is [only] {
    @disc(only, width / 2.0, color)
    return
  }

  @context.stroke_style = color
  @context.line_width = width
  @context.begin_path()
  for point in points { @context.line_to(point.x, point.y) }
  @context.stroke()
}

// A level bar with rounded corners.
pub fn Pen.bar(self, from: Point, to: Point, height: F64, color: Str) {
  @context.fill_style = color
  @context.begin_path()
  @context.round_rect(from.x, from.y - height / 2.0, to.x - from.x, height, height / 3.0)
  @context.fill()
}

pub fn Pen.dotted_line(self, points: [Point], width: F64, color: Str) {
  @context.set_line_dash([0.03, 0.17])
  @line(points, width, color)
  @context.set_line_dash(List<F64>())
}

// Draws with the origin moved to `at`, and turned and scaled about it.
pub fn Pen.placed(self, at: Point, angle: F64, scale: F64, draw: fn()) {
  @context.save()
  @context.translate(at.x, at.y)
  @context.rotate(angle)
  @context.scale(scale, scale)
  draw()
  @context.restore()
}

// Browsers round a very small font up, so the text is set large and then shrunk.
pub fn Pen.label(self, text: Str, at: Point, size: F64, color: Str) {
  @placed(at, 0.0, size / 100.0, () => {
    @context.font = "bold 100px system-ui, sans-serif"
    @context.text_align = :center
    @context.fill_style = color
    @context.fill_text(text, 0, 36)
  })
}
