// The sky and the far walls of the canyon. These are drawn in the screen's own pixels.
import browser
import math { pi }
import ../rules/vector { Vector }
import ./camera { Camera, Screen }
import ./color { Color, rgb }
import ./light { Light, darkness }
import ./noise { cell, scatter, smooth, wander }
import ./pen { Pen, at, disc, glow, oval, placed, polygon, trace_path, use_gradient }

// A further wall is paler, and slides by more slowly.
table Wall | drift: F64 | height: F64 | breadth: F64 | haze: F64 | shore: F64 {
  far      | 0.05       | 330.0       | 170.0        | 0.7       | 46.0
  middle   | 0.14       | 265.0       | 190.0        | 0.42      | 36.0
  near     | 0.3        | 175.0       | 220.0        | 0.12      | 22.0
}

// `seed` gives each stretch a skyline of its own.
pub fn draw_backdrop(pen: Pen, screen: Screen, camera: Camera, hour: F64, clock: F64, seed: Int) {
  light = Light.at(hour)
  river = min(camera.to_screen(Vector {}, screen).y, screen.height + 20.0)
  draw_sky(pen, screen, river - 0.25 * screen.frame(), light)
  draw_night_sky(pen, screen, darkness(hour), clock)

  // From here on, y is the height above the river, and the frame is 720 high.
  scale = max(screen.frame(), 0.7 * screen.height) / 720.0
  width = screen.width / scale
  placed(pen, at(0.0, river), 0.0, at(scale, -scale), () => {
    draw_sun(pen, width, hour)
    draw_clouds(pen, width, camera.focus.x * 0.03 + clock * 4.0, light, hour)
    for wall in Wall.all { draw_wall(pen, wall, width, camera.focus.x, light, seed) }
  })
}

// The color of distance. An even mix of blue and orange is gray, so this is given some violet.
fn haze(light: Light) -> Color {
  light.zenith.mix(light.horizon, 0.5) + Color { r: 8.0, g: -2.0, b: 22.0 }
}

fn draw_sky(pen: Pen, screen: Screen, horizon: F64, light: Light) {
  sky = pen.create_linear_gradient(0, 0, 0, horizon)
  for i, color in [light.zenith, haze(light), light.horizon] {
    sky.add_color_stop(F64(i) / 2.0, color.css())
  }

  pen.fill_style = sky
  pen.fill_rect(0, 0, screen.width, screen.height)
}

// The sun is the day's clock. It crosses the screen, and is down among the buttes when time is up.
fn draw_sun(pen: Pen, width: F64, hour: F64) {
  middle = at(width * (0.12 + 0.76 * hour), 200.0 + 350.0 * ((0.16 + 0.84 * hour) * pi).sin())
  color = rgb(0xfffbe6).mix(rgb(0xffc978), smooth((hour - 0.6) / 0.4))
  shine = 1.0 - darkness(hour)
  glow(pen, middle, 260.0, color.css(opacity: 0.6 * shine), color.css(opacity: 0.0))
  disc(pen, middle, 34.0, color.css(opacity: shine))
}

fn draw_night_sky(pen: Pen, screen: Screen, dark: F64, clock: F64) {
  if dark == 0.0 { return }
  starlight = rgb(0xfff6dc)
  for n in 0..140 {
    twinkle = 0.65 + 0.35 * (clock * (1.0 + scatter(n, 3) * 2.0) + F64(n)).sin()
    star = at(scatter(n, 1) * screen.width, scatter(n, 2) * screen.height * 0.75)
    disc(pen, star, 0.6 + scatter(n, 4).powi(4) * 1.6, starlight.css(opacity: dark * twinkle))
  }

  moon = at(screen.width * 0.13, screen.frame() * (0.45 - 0.25 * dark))
  radius = screen.frame() * 0.05
  glow(pen, moon, 5.0 * radius, starlight.css(opacity: 0.25 * dark), starlight.css(opacity: 0.0))
  disc(pen, moon, radius, starlight.css(opacity: dark))
  for crater in [at(-0.3, -0.25), at(0.35, 0.1), at(-0.1, 0.5)] {
    disc(pen, moon + crater * radius, 0.19 * radius, rgb(0xe3d8bd).css(opacity: dark))
  }
}

fn draw_clouds(pen: Pen, width: F64, shift: F64, light: Light, hour: F64) {
  spacing = 380.0
  color = light.horizon.mix(rgb(0xffffff), 0.55).css(opacity: 0.55 * (1.0 - 0.9 * darkness(hour)))
  for n in cell(shift / spacing) - 1..=cell((shift + width) / spacing) + 1 {
    middle = at((F64(n) + scatter(n, 5)) * spacing - shift, 420.0 + 190.0 * scatter(n, 6))
    length = 70.0 + 90.0 * scatter(n, 7)
    pen.begin_path()
    pen.round_rect(middle.x - length, middle.y, 2.0 * length, 14.0, 7.0)
    pen.round_rect(middle.x - 0.6 * length, middle.y + 10.0, length, 16.0, 8.0)
    pen.round_rect(middle.x - 0.2 * length, middle.y - 9.0, 1.5 * length, 11.0, 5.5)
    pen.fill_style = color
    pen.fill()
  }
}

fn draw_wall(pen: Pen, wall: Wall, width: F64, travel: F64, light: Light, seed: Int) {
  color = light.cliff.mix(haze(light), wall.haze)
  outline = skyline(wall, width, travel * wall.drift, seed * 7 + Int(wall))
  pen.save()
  polygon(pen, outline, color.mix(light.shade, 0.16 * (1.0 - wall.haze) + 0.05).css())
  pen.clip()

  // The same outline, moved a little, leaves a shadow down one side of each butte.
  trace_path(pen, outline.map(point => point - at(16.0, 0.0)))
  use_gradient(pen, wall.height, color.css(), 0.0, color.mix(light.horizon, 0.35).css())
  pen.fill()
  pen.fill_style = light.shade.css(opacity: 0.1 * (1.0 - wall.haze))
  for n in 0..9 {
    pen.fill_rect(
      0,
      wall.height * (F64(n) + scatter(n, 8)) / 8.0,
      width,
      3.0 + 13.0 * scatter(n, 9),
    )
  }

  pen.restore()
  pen.fill_style = light.water.mix(light.horizon, 0.2 + 0.6 * wall.haze).css()
  pen.fill_rect(0, -400.0, width, 400.0 + wall.shore)
}

// Buttes are hills that have been cut into two steps, with a slope of rubble under them.
fn skyline(wall: Wall, width: F64, shift: F64, salt: Int) -> List<Vector> {
  step = 9.0
  var points: List<Vector> = [at(-step, 0.0)]
  for n in cell(shift / step) - 1..=cell((shift + width) / step) + 4 {
    x = F64(n) * step
    hill = 0.78 * wander(x / wall.breadth, salt) + 0.22 * wander(x / 70.0, salt + 50)
    steps = 0.34 * smooth((hill - 0.5) / 0.07) + 0.24 * smooth((hill - 0.68) / 0.05)
    rubble = 0.42 * smooth(hill / 0.62)
    points.push(at(x - shift, wall.shore + wall.height * (steps + rubble) + 3.0 * scatter(n, salt)))
  }

  points + [at(width + 4.0 * step, 0.0)]
}
