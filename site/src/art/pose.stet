// How a griffin holds its limbs. A pose only shows what the flight is doing, and never affects it.
import ../rules/flight { Flight, Stroke }
import ../rules/vector { Vector, heading }
import ./pen { at }

// `beat` is 1 with the wings straight up and -1 with them straight down, and `spread` is 0 when
// they're folded along the back. The paws and talons are placed from the middle of the body.
pub data Pose { beat: F64, spread: F64, paws: Vector, talons: Vector, tail: F64, gape: F64 }
pub Pose is vector

pub const standing = Pose {
  beat: 1.0,
  spread: 0.0,
  paws: at(-20.0, -21.0),
  talons: at(18.0, -22.0),
  tail: 0.5,
  gape: 0.0,
}

const downstroke_seconds = 0.13
const kick_seconds = 0.15

// The pose that the chick's limbs are moving toward.
pub fn Pose.of(flight: Flight) -> Pose {
  chick = flight.chick
  var pose = standing
  if not chick.is_standing {
    pose.spread = 0.3
    pose.paws = at(-40.0, -14.0)
    pose.talons = at(23.0, -15.0)
    pose.tail = (-chick.body.velocity.y / 500.0).clamp(-0.3, 1.0)
    pose.gape = if chick.body.velocity.y < -420.0 or chick.is_winded() { 1.0 } else { 0.0 }
  }

  if flight.is_spread() {
    pose.spread = 1.0
    pose.beat = 0.85
    if not chick.is_standing { pose.paws += at(25.0, -2.0) * chick.coil }
  }

  if recent(flight, downstroke_seconds, stroke => stroke.is_flap()) is not none {
    pose.spread = 1.0
    pose.beat = -1.0
  }

  if recent(flight, kick_seconds, stroke => stroke.is_kick()) is some(kick) {
    pose.paws = kicking_paws(flight, kick)
    pose.talons = at(34.0, -8.0)
  }

  pose
}

fn recent(flight: Flight, seconds: F64, is_wanted: fn(Stroke) -> Bool) -> Stroke? {
  stroke = try flight.strokes.last_where(is_wanted)
  if flight.seconds() - stroke.seconds() < seconds { stroke } else { none }
}

// In a spring, the paws stay on the spot that they pushed from until the legs are straight.
fn kicking_paws(flight: Flight, kick: Stroke) -> Vector {
  :spring(spot) = kick.move else return at(-64.0, -10.0)
  body = flight.chick.body
  stretch = spot - body.rump()
  paws =
    body.rump() + stretch.direction() * min(stretch.length(), flight.chick.reach()) - body.position
  forward = heading(body.pitch)
  at(paws.dot(forward), paws.dot(forward.perpendicular()))
}
