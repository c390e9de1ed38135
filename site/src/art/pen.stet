// Shapes that the canvas takes several calls to draw.
import browser
import math { tau }
import ../rules/vector { Vector }

pub type Pen = CanvasRenderingContext2D

pub fn at(x: F64, y: F64) -> Vector { Vector { x, y } }

pub fn trace_path(pen: Pen, points: [Vector]) {
  pen.begin_path()
  for point in points { pen.line_to(point.x, point.y) }
}

pub fn polygon(pen: Pen, points: [Vector], color: Str) {
  trace_path(pen, points)
  pen.fill_style = color
  pen.fill()
}

pub fn line(pen: Pen, points: [Vector], width: F64, color: Str) {
  trace_path(pen, points)
  pen.line_width = width
  pen.stroke_style = color
  pen.stroke()
}

pub fn oval(pen: Pen, middle: Vector, across: F64, up: F64, color: Str, tilt: F64 = 0.0) {
  pen.begin_path()
  pen.ellipse(middle.x, middle.y, across, up, tilt, 0, tau)
  pen.fill_style = color
  pen.fill()
}

pub fn disc(pen: Pen, middle: Vector, radius: F64, color: Str) {
  oval(pen, middle, radius, radius, color)
}

// Sets the fill to a gradient that runs between two heights.
pub fn use_gradient(pen: Pen, from: F64, from_color: Str, to: F64, to_color: Str) {
  gradient = pen.create_linear_gradient(0, from, 0, to)
  gradient.add_color_stop(0, from_color)
  gradient.add_color_stop(1, to_color)
  pen.fill_style = gradient
}

// A soft light that fades from `inner` to `outer`.
pub fn glow(pen: Pen, middle: Vector, radius: F64, inner: Str, outer: Str) {
  gradient = pen.create_radial_gradient(middle.x, middle.y, 0, middle.x, middle.y, radius)
  gradient.add_color_stop(0, inner)
  gradient.add_color_stop(1, outer)
  pen.fill_style = gradient
  pen.fill_rect(middle.x - radius, middle.y - radius, 2.0 * radius, 2.0 * radius)
}

// Draws with the origin moved to `origin`, turned by `angle` and then stretched by `size`.
pub fn placed(pen: Pen, origin: Vector, angle: F64, size: Vector, draw: fn()) {
  pen.save()
  pen.translate(origin.x, origin.y)
  pen.rotate(angle)
  pen.scale(size.x, size.y)
  draw()
  pen.restore()
}
