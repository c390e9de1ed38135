// A stand-in for a player, who looks at the screen twelve times a second and has one button.
import random
import ./flight { Button, Flight }

const button = Button.key("Space")
const ticks_per_look = 10

// A `flier` keeps well above the rocks, and a `bounder` drops onto them to spring. A `scrambler`
// doesn't even climb for a cliff, but flies into it and kicks its way up.
pub table Style | clearance: F64 {
  flier         | 170.0
  bounder       | 15.0
  scrambler     | 15.0
}

pub fn play(edit flight: Flight, style: Style, until_x: F64 = F64.infinity()) {
  while flight.outcome() is none and flight.chick.body.position.x < until_x {
    look(edit flight, style, ticks_per_look)
  }
}

// Each look comes a little early or late, as a person's would, so each `seed` is another try.
pub fn play_unevenly(edit flight: Flight, style: Style, seed: Int) {
  var rng = random.new(seed)
  while flight.outcome() is none { look(edit flight, style, ticks_per_look - 2 + rng.below(5)) }
}

fn look(edit flight: Flight, style: Style, ticks: Int) {
  _ = if wants_to_hold(flight, style) { flight.press(button) } else { flight.release(button) }
  for _ in 0..ticks {
    if flight.outcome() is none { _ = flight.step() }
  }
}

fn wants_to_hold(flight: Flight, style: Style) -> Bool {
  chick = flight.chick
  (x, y) = (chick.body.position.x, chick.body.position.y + chick.body.velocity.y * 0.2)
  waited = flight.seconds() - (flight.strokes.last()?.seconds() else -1.0)
  ceiling = ceiling_ahead(flight, x)
  is_low = y < min(floor_ahead(flight, x, style) + style.clearance, ceiling - 120.0)
  if not flight.is_spread() {
    if chick.is_standing and chick.puff < 0.8 { return false }

    // Once it has stopped, a bump on the roof is better than sitting there until sunset.
    if chick.is_standing and chick.body.velocity.length() < 5.0 { return true }

    // Spreading the wings takes a flap, so there has to be room for one overhead. Each splash
    // changes how much it waits for, so that it doesn't make the same mistake all day.
    flap_height = 55.0 * chick.build.eagle.powi(2) / F64(1 + flight.dunkings % 4)
    headroom = ceiling - max(y, chick.body.position.y)
    return headroom > flap_height and waited > (if is_low { 0.15 } else { 0.0 })
  }

  can_spring = chick.foothold(flight.rocks) is not none and chick.body.velocity.y < 20.0
  not (y > ceiling or (waited > 0.15 and (is_low or can_spring)))
}

fn floor_ahead(flight: Flight, x: F64, style: Style) -> F64 {
  var floor = 70.0
  for ledge in flight.layout.perches() {
    if x < ledge.right and style != :scrambler {
      floor = max(floor, ledge.height - max(ledge.left - x - 150.0, 0.0) * 0.6)
    }
  }

  if flight.layout.waterfalls.any(fall => 0.0 < fall - x < 500.0) {
    max(floor, 280.0)
  } else {
    floor
  }
}

fn ceiling_ahead(flight: Flight, x: F64) -> F64 {
  var ceiling = 2000.0
  for ledge in flight.layout.overhangs {
    if x < ledge.right {
      ceiling = min(ceiling, ledge.height - 40.0 + max(ledge.left - x - 200.0, 0.0))
    }
  }

  ceiling
}
