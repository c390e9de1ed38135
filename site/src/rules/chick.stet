// The chick's two strokes. Each half winds up while the other has its turn: the legs coil while the
// wings are spread, and the wings rise while they're folded.
import ./body { Body }
import ./growth { Build }
import ./rock { Contact, Rock, nearest_contact }
import ./vector { Vector, heading, up }

const seconds_to_raise_wings = 0.17
const seconds_to_coil_legs = 0.28
const puff_per_flap = 0.095
const winded_puff = 0.2

// `wind_up`, `coil` and `puff` each run from 0 to 1. Puff is the breath that the wings have left.
pub data Chick {
  body: Body,
  build: Build,
  wind_up: F64 = 1.0,
  coil: F64 = 0.0,
  puff: F64 = 1.0,
  is_standing: Bool = false,
}

// How far from the middle of the rump the paws can stretch.
pub fn Chick.reach(self) -> F64 {
  // No chick that can be raised springs off a rock that's much over a meter away.
  claim if 1.0 <= @build.lion <= 2.21 { 70.0 <= result <= 112.0 }

  36.0 + 34.0 * @build.lion
}

pub fn Chick.foothold(self, rocks: [Rock]) -> Contact? {
  nearest_contact(rocks, @body.rump(), @reach())
}

// A winded chick still flaps at every press, but more and more feebly.
pub fn Chick.is_winded(self) -> Bool { @puff < winded_puff }

// Beats the wings once. They push at right angles to the back, so a chick with its nose down rows
// forward, and one that's rearing goes straight up.
pub fn Chick.flap(edit self) {
  effort = 0.15 + 0.85 * @wind_up * @wind_up
  power = effort * (0.25 + 0.75 * min(@puff / winded_puff, 1.0))
  thrust = heading((@body.pitch - 0.1).clamp(-0.14, 0.05)).perpendicular()
  checked_fall = max(-@body.velocity.y, 0.0) * 0.8
  @body.velocity += (thrust * (320.0 * @build.eagle) + up * checked_fall) * power
  @body.spin += 5.0 * power * @build.eagle
  @wind_up = 0.0
  @rest(-puff_per_flap * (0.45 + 0.55 * effort))
}

// Kicks the legs once, and returns the spot that the paws sprang from, if they found one.
pub fn Chick.kick(edit self, rocks: [Rock]) -> Contact? {
  claim (result is not none)
    == any rock in rocks { rock.contact(old @body.rump(), old @reach()) is not none }
  claim if result is none { identical(@body, Body { ..old @body, spin: @body.spin }) }

  power = (0.2 + 0.8 * @coil * @coil) * @build.lion
  foothold = @foothold(rocks)
  match foothold {
    some(contact) => @spring(contact.normal, power)
    none => @body.spin -= 4.5 * power
  }

  @coil = 0.0
  foothold
}

// What exactly one stroke leaves behind, for claims and tests to compare with.
pub fn flapped(take chick: Chick) -> Chick {
  chick.flap()
  chick
}

pub fn kicked(take chick: Chick, rocks: [Rock]) -> Chick {
  _ = chick.kick(rocks)
  chick
}

// The legs soak up any speed toward the rock, and then push off it. They scramble up a wall that's
// in the way, and leap onward from anything else.
fn Chick.spring(edit self, normal: Vector, power: F64) {
  landing = normal * max(-@body.velocity.dot(normal), 0.0)
  push = if normal.x < -0.75 and normal.y >= 0.0 {
    up * (450.0 * power + max(-@body.velocity.y, 0.0))
  } else {
    // The faster the rock goes by, the less the paws can add.
    traction = (1.0 - @body.velocity.x / (1200.0 * @build.lion)).clamp(0.0, 1.0)
    rise = if normal.y < 0.0 { -130.0 } else { 240.0 + 100.0 * normal.y }
    Vector { x: 360.0 * traction * power, y: rise * power.sqrt() }
  }

  @body.velocity += landing + push
  @rest(0.15 * @coil)
}

// Gives the wings some of their breath back.
pub fn Chick.rest(edit self, puff: F64) { @puff = (@puff + puff).clamp(0.0, 1.0) }

pub fn Chick.advance(edit self, seconds: F64, is_spread: Bool, updraft: F64, rocks: [Rock]) {
  if is_spread {
    @coil = min(@coil + seconds / seconds_to_coil_legs, 1.0)
    @body.glide(seconds, @build.eagle, updraft)
  } else {
    @wind_up = min(@wind_up + seconds / seconds_to_raise_wings, 1.0)
    @body.fall(seconds)
  }

  @is_standing = @body.collide(seconds, rocks)

  // The wings only rest in the air once they've settled into a glide.
  is_gliding = is_spread and @coil == 1.0
  @rest(seconds * (if @is_standing { 0.9 } else if is_gliding { 0.05 } else { 0.0 }))
}
