// The river, the waterfalls and the thermals, drawn in the canyon's own units.
import browser
import ../rules/canyon { rim, thermal_half_width, waterfall_half_width }
import ../rules/vector { Vector }
import ./camera { Bounds }
import ./color { rgb }
import ./light { Light }
import ./noise { cell, scatter }
import ./pen { Pen, at, disc, line, trace_path, use_gradient }

const white = rgb(0xffffff)

pub fn draw_river(pen: Pen, bounds: Bounds, light: Light, clock: F64) {
  step = 24.0
  if bounds.bottom > 10.0 { return }
  var surface = List<Vector>()
  for n in cell(bounds.left / step)..=cell(bounds.right / step) + 1 {
    x = F64(n) * step
    surface.push(at(x, 2.5 * (x / 38.0 - clock * 2.2).sin() + 1.5 * (x / 91.0 + clock).sin()))
  }

  trace_path(
    pen,
    surface + [at(bounds.right + step, bounds.bottom), at(bounds.left - step, bounds.bottom)],
  )
  use_gradient(
    pen,
    0.0,
    light.water.css(opacity: 0.72),
    -130.0,
    light.water.mix(rgb(0x10284a), 0.45).css(),
  )
  pen.fill()
  line(pen, surface, 2.5, light.horizon.mix(white, 0.4).css(opacity: 0.7))
  draw_ripples(pen, bounds, light, clock)
}

fn draw_ripples(pen: Pen, bounds: Bounds, light: Light, clock: F64) {
  spacing = 55.0
  flow = clock * 35.0
  for n in cell((bounds.left - flow) / spacing) - 1..=cell((bounds.right - flow) / spacing) {
    start = at(F64(n) * spacing + flow, -14.0 - 200.0 * scatter(n, 30).powi(2))
    shine = 0.2 + 0.16 * (clock * 1.7 + F64(n)).sin()
    line(
      pen,
      [start, start + at(16.0 + 40.0 * scatter(n, 31), 0.0)],
      2.5,
      light.horizon.css(opacity: shine),
    )
  }
}

pub fn draw_waterfall(pen: Pen, x: F64, bounds: Bounds, light: Light, clock: F64) {
  half = waterfall_half_width
  height = bounds.top + 200.0
  pen.fill_style = light.water.mix(white, 0.55).css(opacity: 0.5)
  pen.fill_rect(x - half, 0, 2.0 * half, height)
  pen.fill_rect(x - 0.6 * half, 0, 1.1 * half, height)
  for n in 0..44 {
    across = x + half * (2.0 * scatter(n, 32) - 1.0)
    y = (scatter(n, 33) * 1800.0 - clock * (620.0 + 300.0 * scatter(n, 34))).floor_mod(1800.0)
    line(
      pen,
      [at(across, y), at(across, y + 90.0)],
      2.0 + 3.0 * scatter(n, 35),
      white.css(opacity: 0.55),
    )
  }

  for n in 0..16 {
    age = (scatter(n, 36) + clock * 1.3).floor_mod(1.0)
    spray =
      at(x + (2.0 * scatter(n, 37) - 1.0) * half * (0.9 + 0.7 * age), 40.0 * age * scatter(n, 38))
    disc(pen, spray, 12.0 + 20.0 * age, white.css(opacity: 0.7 * (1.0 - age)))
  }
}

// A warm haze, with wisps that wind up through it.
pub fn draw_thermal(pen: Pen, x: F64, clock: F64) {
  half = thermal_half_width
  warm = rgb(0xfff3c4)
  use_gradient(pen, 0.0, warm.css(opacity: 0.2), rim, warm.css(opacity: 0.0))
  for share in [1.0, 0.8, 0.55] { pen.fill_rect(x - share * half, 0, 2.0 * share * half, rim) }
  for n in 0..16 {
    age = (F64(n) / 16.0 + clock * (0.24 + 0.1 * scatter(n, 40))).floor_mod(1.0)
    across = x + 0.85 * half * (2.0 * scatter(n, 41) - 1.0)
    wisp = List.filled_by(10, i => {
      y = age * (rim - 120.0) + F64(i) * 10.0
      at(across + 11.0 * (y / 30.0 + F64(n)).sin(), y)
    })

    line(pen, wisp, 3.0, white.css(opacity: 2.8 * age * (1.0 - age)))
  }
}
