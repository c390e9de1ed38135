// The moving picture. It follows a flight, smoothing what it sees, and is drawn from back to front.
import browser
import ../rules/body { Body, radius }
import ../rules/canyon { Ledge }
import ../rules/flight { Flight, daylight_seconds }
import ../rules/growth { Build }
import ../rules/vector { Vector }
import ./backdrop { draw_backdrop }
import ./camera { Bounds, Camera, Screen }
import ./griffin { Griffin, draw_griffin }
import ./light { Light }
import ./markers { draw_feather, draw_foothold, draw_puff }
import ./pen { Pen, at, placed }
import ./pose { Pose, standing }
import ./terrain { draw_ledge, draw_rock }
import ./water { draw_river, draw_thermal, draw_waterfall }

const mother_size = 2.3

pub type Scene {
  seed: Int,
  camera: Camera,
  body: Body,
  build: Build,
  mother: Vector,
  pose: Pose = standing,
  hour: F64 = 0.0,
  clock: F64 = 0.0,
}

// `seed` chooses the skyline.
pub fn Scene.new(flight: Flight, screen: Screen, seed: Int) -> Scene {
  chick = flight.chick
  camera = Camera.close_on(chick.body.position, screen)
  Scene {
    seed,
    camera,
    body: chick.body,
    build: chick.build,
    mother: beside(bed_on(flight.layout.goal)),
  }
}

fn bed_on(ledge: Ledge) -> Vector { at(ledge.left + 210.0, ledge.height + radius) }
fn beside(bed: Vector) -> Vector { bed + at(128.0, (mother_size - 1.0) * radius) }

// The share of the way to move in `seconds`, for something that closes a gap at this rate.
fn easing(rate: F64, seconds: F64) -> F64 { 1.0 - (-rate * seconds).exp() }

// Shows the chick close up, before it sets off.
pub fn Scene.show_morning(edit self, seconds: F64, screen: Screen) {
  @clock += seconds
  @camera = Camera.close_on(@body.position, screen)
}

// `ahead` is the time since the flight's last tick, so that motion is even at any frame rate.
pub fn Scene.show_flight(edit self, seconds: F64, screen: Screen, flight: Flight, ahead: F64) {
  body = flight.chick.body
  @clock += seconds
  @hour = flight.seconds() / F64(daylight_seconds)
  @body = Body { ..body, position: body.position + body.velocity * ahead }
  @pose += (Pose.of(flight) - @pose) * easing(26.0, seconds)
  wanted = Camera.following(@body.position + at(0.25 * body.velocity.x, 0.0), screen)
  @camera += (wanted - @camera) * easing(3.5, seconds)
}

pub fn Scene.draw(self, pen: Pen, screen: Screen, flight: Flight) {
  pen.line_cap = :round
  pen.line_join = :round
  draw_backdrop(pen, screen, @camera, @hour, @clock, @seed)
  scale = @camera.scale(screen)
  placed(pen, @camera.to_screen(Vector {}, screen), 0.0, at(scale, -scale), () => {
    @draw_canyon(pen, @camera.bounds(screen), flight)
  })
}

fn Scene.draw_canyon(self, pen: Pen, bounds: Bounds, flight: Flight) {
  (light, layout) = (Light.at(@hour), flight.layout)
  for x in layout.thermals.filter(x => bounds.is_near(x, 150.0)) { draw_thermal(pen, x, @clock) }
  for rock in flight.rocks { draw_rock(pen, rock, bounds, light) }
  for ledge in layout.perches() { draw_ledge(pen, ledge, bounds, light) }
  if bounds.is_near(@mother.x, 300.0) { @draw_mother(pen) }
  @draw_markers(pen, bounds, flight)
  @draw_chick(pen)
  for x in layout.waterfalls.filter(x => bounds.is_near(x, 150.0)) {
    draw_waterfall(pen, x, bounds, light, @clock)
  }

  draw_river(pen, bounds, light, @clock)
}

fn Scene.draw_markers(self, pen: Pen, bounds: Bounds, flight: Flight) {
  for place in flight.feathers_left.filter(place => bounds.is_near(place.x, 50.0)) {
    draw_feather(pen, place, @clock)
  }

  if flight.is_spread() and flight.chick.foothold(flight.rocks) is some(contact) {
    draw_foothold(pen, contact.point, contact.normal)
  }

  draw_puff(pen, @body.position, flight.chick)
}

// The head stays nearly level however the body swings, as a bird's does.
fn Scene.draw_chick(self, pen: Pen) {
  nod = 0.05 * (@clock * 2.2).sin() - 0.6 * @body.pitch
  chick = Griffin { pose: @pose, build: @build, head: 1.15, nod, is_awake: true, clock: @clock }
  placed(pen, @body.position, @body.pitch, at(1.0, 1.0), () => draw_griffin(pen, chick))
}

// She waves her wings until the chick is close, and then bends her head to it.
fn Scene.draw_mother(self, pen: Pen) {
  calling = ((@mother.distance_to(@body.position) - 160.0) / 200.0).clamp(0.0, 1.0)
  mother = Griffin {
    pose: Pose {
      ..standing,
      spread: calling * (0.8 + 0.2 * (@clock * 4.0).sin()),
      gape: 0.6 * calling,
    },
    build: Build { eagle: 1.35, lion: 1.15 },
    head: 0.85,
    nod: 0.55 * calling - 0.45,
    is_awake: true,
    clock: @clock * 0.7 + 1.0,
  }

  placed(pen, @mother, 0.0, at(-mother_size, mother_size), () => draw_griffin(pen, mother))
}
