// The moving picture. It follows a flight, smoothing what it sees, and is drawn from back to front.
import browser
import ../rules/body { Body, radius }
import ../rules/canyon { Layout, Ledge }
import ../rules/flight { Flight, Happening, Stroke, daylight_seconds }
import ../rules/growth { Build }
import ../rules/rival { Rival }
import ../rules/vector { Vector }
import ./backdrop { draw_backdrop }
import ./camera { Bounds, Camera, Screen }
import ./ghost { Ghost, draw_ghosts }
import ./griffin { Griffin, draw_griffin }
import ./light { Light, midnight }
import ./markers { draw_feather, draw_foothold, draw_puff }
import ./mother { draw_mother }
import ./nest { draw_nest, draw_snores }
import ./pen { Pen, at, placed }
import ./pose { Pose, standing }
import ./specks { Specks }
import ./terrain { draw_ledge, draw_rock }
import ./trail { Trail }
import ./water { draw_river, draw_thermal, draw_waterfall }

const limb_rate = 26.0

// `nest` is where the chick woke, and `bed` is where it will sleep, which is under its mother's
// chin. `veil` is the darkness that hides a cut from one place to another.
pub type Scene {
  seed: Int,
  camera: Camera,
  body: Body,
  build: Build,
  nest: Vector,
  bed: Vector,
  pub readonly trail: Trail,
  specks: Specks = Specks(),
  pose: Pose = standing,
  ghosts: List<Ghost> = [],
  ghost_opacity: F64 = 1.0,
  hour: F64 = 0.0,
  clock: F64 = 0.0,
  veil: F64 = 1.0,
  is_flying: Bool = false,
}

// `seed` chooses the skyline.
pub fn Scene.new(flight: Flight, screen: Screen, seed: Int) -> Scene {
  chick = flight.chick
  camera = Camera.close_on(chick.body.position, 330.0, screen)
  Scene {
    seed,
    camera,
    body: chick.body,
    build: chick.build,
    nest: flight.layout.start(),
    bed: bed_on(flight.layout.goal),
    trail: Trail(chick.body.position),
  }
}

fn bed_on(ledge: Ledge) -> Vector { at(ledge.left + 210.0, ledge.height + radius) }

// The share of the way to move in `seconds`, for something that closes a gap at this rate.
fn easing(rate: F64, seconds: F64) -> F64 { 1.0 - (-rate * seconds).exp() }

fn Scene.pass(edit self, seconds: F64) {
  @clock += seconds
  @specks.advance(seconds)
  @veil = max(@veil - 1.6 * seconds, 0.0)
}

// Frames the chick, together with its mother if she's beside it.
fn Scene.portrait(self, screen: Screen) -> Camera {
  if @body.position.distance_to(@bed) > 1500.0 {
    return Camera.close_on(@body.position, 330.0, screen)
  }

  Camera.close_on(@bed + at(105.0, 25.0), 560.0, screen)
}

pub fn Scene.show_still(edit self, seconds: F64, screen: Screen) {
  @pass(seconds)
  @camera = @portrait(screen)
}

// Cuts to the ledge that the chick set off from, where it spends the night if it was too slow.
pub fn Scene.carry_back(edit self, layout: Layout, screen: Screen) {
  @cut_to(layout.start() - at(220.0, 0.0), screen)
}

pub fn Scene.go_home(edit self, layout: Layout, screen: Screen) {
  @cut_to(bed_on(layout.goal), screen)
  @hour = 0.12
}

fn Scene.cut_to(edit self, bed: Vector, screen: Screen) {
  @nest = bed
  @bed = bed
  @body = Body { position: bed }
  @pose = standing
  @camera = @portrait(screen)
  @veil = 1.0
  @ghost_opacity = 0.0
}

// The chick drifts down to its bed, and its rivals fade.
pub fn Scene.show_landing(edit self, seconds: F64, screen: Screen) {
  @pass(seconds)
  @is_flying = false
  @ghost_opacity = max(@ghost_opacity - 0.7 * seconds, 0.0)
  @body.position += (@bed - @body.position) * easing(3.0, seconds)
  @body.pitch -= @body.pitch * easing(5.0, seconds)
  wanted = Pose { ..standing, spread: min(@body.position.distance_to(@bed) / 25.0, 1.0) }
  @pose += (wanted - @pose) * easing(8.0, seconds)
  @camera += (@portrait(screen) - @camera) * easing(2.2, seconds)
}

// As the chick lands, the rest of the day races by, and then it grows into `build`.
pub fn Scene.show_nightfall(edit self, seconds: F64, screen: Screen, build: Build) {
  @show_landing(seconds, screen)
  @hour = min(@hour + 0.36 * seconds, midnight)
  if @is_asleep() {
    @build.eagle += (build.eagle - @build.eagle) * easing(1.5, seconds)
    @build.lion += (build.lion - @build.lion) * easing(1.5, seconds)
  }
}

fn Scene.is_asleep(self) -> Bool { @hour >= midnight }

// `ahead` is the time since the flight's last tick, so that motion is even at any frame rate.
pub fn Scene.show_flight(edit self, seconds: F64, screen: Screen, flight: Flight, ahead: F64) {
  body = flight.chick.body
  @pass(seconds)
  @is_flying = true
  @hour = flight.seconds() / F64(daylight_seconds)
  @body = Body { ..body, position: body.position + body.velocity * ahead }
  @trail.extend(@body.position, flight.is_spread())
  @pose += (Pose.of(flight) - @pose) * easing(limb_rate, seconds)

  // The camera lags, so it aims at where the chick is about to be.
  lead = at(0.25 * body.velocity.x, 0.3 * max(body.velocity.y, 0.0))
  wanted = Camera.following(@body.position + lead, screen)
  @camera += (wanted - @camera) * easing(3.5, seconds)

  // However far it lags, it never loses the chick.
  @camera = @camera.moved_to_show(Bounds.around(@body.position), screen)
}

pub fn Scene.show_rivals(edit self, seconds: F64, rivals: [Rival], ahead: F64) {
  if @ghosts.size != rivals.size { @ghosts = rivals.map(rival => Ghost(rival)) }
  for i, rival in rivals { @ghosts[i].follow(rival, ahead, easing(limb_rate, seconds)) }
}

pub fn Scene.show_stroke(edit self, stroke: Stroke) {
  match stroke.move {
    :flap => @specks.add(:downwash, stroke.position - at(0.0, 30.0))
    :spring(spot) => @specks.add(:dust, spot)
    :swing => return
  }
}

pub fn Scene.show_happening(edit self, happening: Happening, flight: Flight, screen: Screen) {
  match happening {
    :caught_feather(place) => @specks.add(:glitter, place)
    :splashed => @specks.add(:spray, at(@body.position.x, 0.0))
    :climbed_out => @show_jump(flight, screen)
  }
}

// The clock is running, so the camera cuts to a chick that's back on a ledge, however far that is.
pub fn Scene.show_jump(edit self, flight: Flight, screen: Screen) {
  @body = flight.chick.body
  @trail.skip_to(@body.position)
  @camera = Camera.following(@body.position, screen)
  @veil = 0.6
}

pub fn Scene.draw(self, pen: Pen, screen: Screen, flight: Flight) {
  pen.line_cap = :round
  pen.line_join = :round
  draw_backdrop(pen, screen, @camera, @hour, @clock, @seed)
  scale = @camera.scale(screen)
  placed(pen, @camera.to_screen(Vector {}, screen), 0.0, at(scale, -scale), () => {
    @draw_canyon(pen, screen, flight)
  })

  if @veil > 0.0 {
    pen.fill_style = Light.at(midnight).zenith.css(opacity: @veil)
    pen.fill_rect(0, 0, screen.width, screen.height)
  }
}

fn Scene.draw_canyon(self, pen: Pen, screen: Screen, flight: Flight) {
  // The rivals go behind the chick, and behind all that it steers by.
  claim before Scene.draw_rivals(_, _, _, _) {
    not Scene.draw_chick called and not Scene.draw_markers called
  }

  (bounds, light, layout) = (@camera.bounds(screen), Light.at(@hour), flight.layout)
  for x in layout.thermals.filter(x => bounds.is_near(x, 150.0)) { draw_thermal(pen, x, @clock) }
  for rock in flight.rocks { draw_rock(pen, rock, bounds, light) }
  for ledge in layout.perches() { draw_ledge(pen, ledge, bounds, light) }
  if @nest != @bed and bounds.is_near(@nest.x, 70.0) { draw_nest(pen, @nest - at(0.0, radius)) }
  if bounds.is_near(@bed.x, 450.0) {
    draw_nest(pen, @bed - at(0.0, radius))
    draw_mother(pen, @bed, @body.position, not @is_asleep(), @clock)
  }

  if @ghost_opacity > 0.0 { @draw_rivals(pen, screen, layout) }
  if @is_flying { @draw_markers(pen, bounds, flight) }
  @draw_chick(pen)
  if @is_asleep() { draw_snores(pen, @bed + at(25.0, 40.0), @clock) }
  @specks.draw(pen)
  for x in layout.waterfalls.filter(x => bounds.is_near(x, 150.0)) {
    draw_waterfall(pen, x, bounds, light, @clock)
  }

  draw_river(pen, bounds, light, @clock)
}

fn Scene.draw_rivals(self, pen: Pen, screen: Screen, layout: Layout) {
  has_hint = not layout.hint_at(@body.position.x).is_empty()
  draw_ghosts(pen, @ghosts, @camera, screen, has_hint, @clock, @ghost_opacity)
}

fn Scene.draw_markers(self, pen: Pen, bounds: Bounds, flight: Flight) {
  // A rock is lit just when a release would spring, and at the spot that it would spring from.
  claim draw_foothold.calls.size == if flight.foothold() is none { 0 } else { 1 }
  claim before draw_foothold(_, point, _) {
    flight.foothold() is some(contact) and identical(point, contact.point)
  }

  @trail.draw(pen)
  for place in flight.feathers_left.filter(place => bounds.is_near(place.x, 50.0)) {
    draw_feather(pen, place, @clock)
  }

  if flight.foothold() is some(contact) { draw_foothold(pen, contact.point, contact.normal) }

  draw_puff(pen, @body.position, flight.chick)
}

// The head stays nearly level however the body swings, as a bird's does.
fn Scene.draw_chick(self, pen: Pen) {
  nod = 0.05 * (@clock * 2.2).sin() - 0.6 * @body.pitch
  chick = Griffin {
    pose: @pose,
    build: @build,
    head: 1.15,
    nod,
    is_awake: not @is_asleep(),
    clock: @clock,
  }

  placed(pen, @body.position, @body.pitch, at(1.0, 1.0), () => draw_griffin(pen, chick))
}
