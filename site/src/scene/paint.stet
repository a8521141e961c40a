// The few strokes that everything is drawn with.
import browser
import math { tau }
import ./geometry { Point }

pub type Pen = CanvasRenderingContext2D

pub data Color { red: F64, green: F64, blue: F64 }
pub Color is vector

pub fn rgb(hex: Int) -> Color {
  Color { red: F64(hex >> 16), green: F64((hex >> 8) & 255), blue: F64(hex & 255) }
}

pub fn Color.toward(self, other: Color, share: F64) -> Color { self + (other - self) * share }

pub fn Color.css(self, opacity: F64 = 1.0) -> Text {
  "rgb({@red.to_fixed(0)} {@green.to_fixed(0)} {@blue.to_fixed(0)} / {opacity.to_fixed(3)})"
}

pub fn oval(pen: Pen, center: Point, across: F64, down: F64, color: Str) {
  pen.begin_path()
  pen.ellipse(center.x, center.y, across, down, 0, 0, tau)
  fill(pen, color)
}

pub fn ring(pen: Pen, center: Point, across: F64, down: F64, color: Str, width: F64) {
  pen.begin_path()
  pen.ellipse(center.x, center.y, across, down, 0, 0, tau)
  stroke(pen, color, width)
}

pub fn glow(pen: Pen, center: Point, radius: F64, color: Color, opacity: F64) {
  fade = pen.create_radial_gradient(center.x, center.y, 0, center.x, center.y, radius)
  fade.add_color_stop(0, color.css(opacity: opacity))
  fade.add_color_stop(0.4, color.css(opacity: opacity * 0.3))
  fade.add_color_stop(1, color.css(opacity: 0.0))
  pen.fill_style = fade
  pen.fill_rect(center.x - radius, center.y - radius, radius * 2.0, radius * 2.0)
}

// Begins a path through these points, for `fill` or `stroke` to paint.
pub fn outline(pen: Pen, points: [Point]) {
  pen.begin_path()
  for point in points { pen.line_to(point.x, point.y) }
}

pub fn line(pen: Pen, points: [Point], color: Str, width: F64) {
  outline(pen, points)
  stroke(pen, color, width)
}

pub fn curve(pen: Pen, from: Point, bend: Point, to: Point, color: Str, width: F64) {
  outline(pen, [from])
  pen.quadratic_curve_to(bend.x, bend.y, to.x, to.y)
  stroke(pen, color, width)
}

// Fills a shape that's written as an SVG path.
pub fn shape(pen: Pen, path: Str, color: Str) {
  pen.fill_style = color
  pen.fill(Path2D(path), :nonzero)
}

pub fn fill(pen: Pen, color: Str) {
  pen.fill_style = color
  pen.fill()
}

pub fn stroke(pen: Pen, color: Str, width: F64) {
  pen.stroke_style = color
  pen.line_width = width
  pen.stroke()
}

// A label that would run off the picture is moved back inside it.
pub fn label(pen: Pen, text: Str, center: Point, size: F64, color: Str) {
  pen.font = "600 {size}px system-ui, sans-serif"
  pen.text_align = :center
  pen.text_baseline = :middle
  pen.fill_style = color
  half_width = pen.measure_text(text).width / 2.0 + size / 4.0
  x = max(half_width, min(center.x, geometry.width - half_width))
  pen.fill_text(text, x, min(center.y, geometry.height - size * 0.4))
}

// Draws something that has its own origin, and then puts the pen back as it was.
pub fn placed(pen: Pen, origin: Point, turn: F64, scale: Point, draw: fn()) {
  pen.save()
  pen.translate(origin.x, origin.y)
  pen.rotate(turn)
  pen.scale(scale.x, scale.y)
  draw()
  pen.restore()
}
