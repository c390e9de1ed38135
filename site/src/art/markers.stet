// What the player steers by: feathers to catch, the rock that's in reach, and the puff that's left.
import browser
import math { pi }
import ../rules/chick { Chick }
import ../rules/vector { Vector }
import ./pen { Pen, at, glow, line, oval, placed }

// test/in_sight.mjs finds the chick by looking for an arc of this radius. So change it there too,
// give no other arc the same, and keep drawing the gauge while it's invisible.
const gauge_radius = 96.0

pub fn draw_feather(pen: Pen, place: Vector, clock: F64) {
  sway = (clock * 2.0 + place.x).sin()
  glow(pen, place, 46.0, "rgb(255 250 215 / 0.75)", "rgb(255 250 215 / 0)")
  placed(pen, place + at(0.0, 4.0 * sway), -0.6 + 0.25 * sway, at(1.0, 1.0), () => {
    pen.begin_path()
    pen.move_to(0, -15)
    pen.bezier_curve_to(-14, -6, -9, 14, 2, 23)
    pen.bezier_curve_to(10, 12, 11, -6, 0, -15)
    pen.fill_style = "#3f8fd8"
    pen.fill()
    pen.line_width = 1.6
    pen.stroke_style = "#1f3f6b"
    pen.stroke()
    line(pen, [at(0.5, -23.0), at(-0.5, -4.0), at(1.0, 15.0)], 1.8, "#fffaf0")
  })
}

// Lights up the spot that a kick would spring from.
pub fn draw_foothold(pen: Pen, point: Vector, normal: Vector) {
  glow(pen, point, 62.0, "rgb(255 226 120 / 0.85)", "rgb(255 226 120 / 0)")
  oval(pen, point, 30.0, 4.5, "#fff8d6", tilt: normal.perpendicular().angle())
}

// An arc behind the chick, which only shows once some puff has been used.
pub fn draw_puff(pen: Pen, place: Vector, chick: Chick) {
  pen.global_alpha = ((0.93 - chick.puff) * 10.0).clamp(0.0, 1.0)
  draw_gauge(pen, place, 1.0, 11.0, "rgb(38 22 44 / 0.7)")
  draw_gauge(pen, place, chick.puff, 6.0, if chick.is_winded() { "#ff7a6b" } else { "#8ccdf5" })
  pen.global_alpha = 1.0
}

fn draw_gauge(pen: Pen, middle: Vector, share: F64, width: F64, color: Str) {
  pen.begin_path()
  pen.arc(middle.x, middle.y, gauge_radius, pi + 0.1 - 0.8 * share, pi + 0.1)
  pen.line_width = width
  pen.stroke_style = color
  pen.stroke()
}
