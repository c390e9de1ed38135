// How the chick's body moves between strokes: falling, gliding, and bumping into rocks.
import ./rock { Contact, Rock, nearest_contact }
import ./vector { Vector, heading, up }

// The body is two balls, the chest and the rump, each this far from its middle.
pub const half_length = 17.0
pub const radius = 24.0

const gravity = 900.0
const kilograms = 4.0
const steepest_pitch = 1.25

// `pitch` is in radians, and is above zero when the chest is higher than the rump. `spin` is how
// fast it's changing.
pub data Body { position: Vector, velocity: Vector = Vector {}, pitch: F64 = 0.0, spin: F64 = 0.0 }

pub fn Body.chest(self) -> Vector { @position + heading(@pitch) * half_length }
pub fn Body.rump(self) -> Vector { @position - heading(@pitch) * half_length }

// The work of a stroke, in millijoules. It's the energy of the change that the stroke really made
// to the body's motion, so a feeble flap or a kick at thin air counts for little.
pub fn work_between(before: Body, after: Body) -> Size {
  shove = (after.velocity - before.velocity).length() / 100.0
  swing = (after.spin - before.spin) * half_length / 100.0
  joules = kilograms * (shove * shove + swing * swing) / 2.0
  (1000.0 * joules).round().to_int_clamped(0, Size.largest())
}

// The height that the body would have if all of its speed were turned into height.
spec fn Body.energy_height(self) -> F64 { @position.y + @velocity.dot(@velocity) / (2.0 * gravity) }

// Limits, far beyond any flight, within which rounding can be followed.
spec fn is_ordinary(body: Body, seconds: F64) -> Bool {
  0.0 <= seconds <= 0.01
    and body.pitch.abs() <= 2.0
    and body.position.y.abs() <= 1e4
    and body.velocity.x.abs() <= 1e4
    and body.velocity.y.abs() <= 1e4
}

// With the wings folded, the air only slows the body down.
pub fn Body.fall(edit self, seconds: F64) {
  claim if is_ordinary(old self, seconds) { @velocity.x <= max(old @velocity.x, 0.0) }
  claim if is_ordinary(old self, seconds) { @energy_height() <= old @energy_height() + 1e-6 }

  @settle(seconds, pitch: -0.1, stiffness: 9.0)
  @drift(seconds, drag: 0.35)
}

// Spread wings push back on the air that meets them from below. So a dive turns height into speed,
// and a raised chest turns speed into height. `span` is 1 for a hatchling.
pub fn Body.glide(edit self, seconds: F64, span: F64, updraft: F64) {
  // In still air, any speed that's gained is paid for in height. The prover can't follow the sine
  // and cosine of the pitch.
  tested claim if is_ordinary(old self, seconds) and 1.0 <= span <= 2.2 and updraft == 0.0 {
    @energy_height() <= old @energy_height() + 1e-6
  }

  airflow = @velocity - up * updraft
  lift = heading(@pitch).perpendicular()
  pressure = max(-airflow.dot(lift), 0.0)
  grip = span * (4.5 + 0.044 * airflow.length())
  @velocity += lift * (pressure * min(grip * seconds, 1.0))

  // A slow glide drops its nose to pick up speed.
  slowness = (1.0 - @velocity.x / 280.0).clamp(0.0, 1.0)
  @settle(seconds, pitch: -0.115 / span.sqrt() - 0.3 * slowness, stiffness: 22.0)
  @drift(seconds, drag: 0.38 / span.sqrt())
}

// The river holds the body at its surface, and soon stops it.
pub fn Body.float(edit self, seconds: F64) {
  @velocity.y += (gravity - @position.y * 160.0) * seconds
  @velocity *= 1.0 / (1.0 + 11.0 * seconds)
}

// Swings the body back toward `pitch`, like a weather vane.
fn Body.settle(edit self, seconds: F64, pitch: F64, stiffness: F64) {
  @spin += ((pitch - @pitch) * stiffness - @spin * 6.0) * seconds
  @pitch = (@pitch + @spin * seconds).clamp(-steepest_pitch, steepest_pitch)
}

fn Body.drift(edit self, seconds: F64, drag: F64) {
  @velocity.y -= gravity * seconds
  @velocity *= 1.0 / (1.0 + drag * seconds)

  // The chick can't turn round, so it isn't left to sail off tail first after a bump.
  if @velocity.x < 0.0 { @velocity.x /= 1.0 + 8.0 * seconds }
  @position += @velocity * seconds
}

// Moves the body out of any rock that it has sunk into, and returns whether it's standing on one.
pub fn Body.collide(edit self, seconds: F64, rocks: [Rock]) -> Bool {
  var is_standing = false, last_normal: Vector? = none
  for end in [half_length, -half_length] {
    ball = @position + heading(@pitch) * end
    contact = nearest_contact(rocks, ball, radius) else continue
    @bump(contact)
    is_standing = is_standing or contact.normal.y > 0.7
    if last_normal is some(normal) { @jam(normal, contact.normal) }
    last_normal = contact.normal
  }

  if is_standing {
    @velocity.x *= 1.0 / (1.0 + 3.2 * seconds)
    @settle(seconds, pitch: 0.0, stiffness: 90.0)
  }

  is_standing
}

fn Body.bump(edit self, contact: Contact) {
  @position += contact.normal * (radius - contact.distance)
  @velocity -= contact.normal * min(@velocity.dot(contact.normal), 0.0)
}

// In a crack, sliding down one side only drives the body into the other, so it stops.
fn Body.jam(edit self, one_side: Vector, other_side: Vector) {
  if one_side.dot(other_side) < 0.0 and @velocity.dot(one_side) < 0.0 { @velocity = Vector {} }
}
