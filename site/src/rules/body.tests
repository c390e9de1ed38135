import ./rock

const tick = 1.0 / 120.0

fn body_at(x: F64, y: F64, speed: F64 = 0.0) -> Body {
  Body { position: Vector { x, y }, velocity: Vector { x: speed } }
}

fn after_gliding(seconds: Int, span: F64, updraft: F64 = 0.0) -> Body {
  var body = body_at(0.0, 0.0)
  for _ in 0..seconds * 120 { body.glide(tick, span, updraft) }
  body
}

test "work is the energy of the change in motion" {
  before = body_at(0.0, 0.0, speed: 500.0)

  // Four kilograms at five meters a second have 50 joules.
  expect work_between(before, Body { ..before, velocity: Vector { x: 800.0, y: 400.0 } }) == 50_000
  expect work_between(before, Body { ..before, spin: -10.0 }) == 5780
  expect work_between(before, before) == 0
}

test "work depends on the change alone, however fast and hard the stroke" (
  start: (i8, i8, i8),
  change: (i8, i8, i8),
) {
  before = Body {
    position: Vector {},
    velocity: Vector { x: F64(start.0), y: F64(start.1) } * 10.0,
    spin: F64(start.2),
  }

  shove = Vector { x: F64(change.0), y: F64(change.1) } * 10.0
  after = Body { ..before, velocity: before.velocity + shove, spin: before.spin + F64(change.2) }

  // Half of four kilograms times the square of each speed, where the ends are 0.17 m from the
  // middle.
  speeds = [0.1 * F64(change.0), 0.1 * F64(change.1), 0.17 * F64(change.2)]
  joules = 2.0 * (speeds[0].powi(2) + speeds[1].powi(2) + speeds[2].powi(2))
  expect F64(work_between(before, after)).is_near(1000.0 * joules, 0.5001)
}

test "a glide goes several times further than it sinks, and further on bigger wings" {
  (small, big) = (after_gliding(6, span: 1.0).position, after_gliding(6, span: 1.5).position)
  expect small.x > -2.5 * small.y > 0.0
  expect big.x / -big.y > 1.3 * small.x / -small.y
}

test "rising air lifts spread wings" {
  expect after_gliding(3, span: 1.0, updraft: 400.0).position.y > 300.0
}

test "a swinging body gains no forward speed while its wings are folded" (spin: i8, speed: u8) {
  var body = Body { ..body_at(0.0, 0.0, speed: F64(speed)), spin: F64(spin) }
  for _ in 0..120 {
    before = body.velocity.x
    body.fall(tick)
    expect body.velocity.x <= before
  }
}

test "a body that's knocked backward doesn't glide away tail first" {
  var body = Body { ..body_at(0.0, 0.0, speed: -300.0), pitch: 0.8 }
  for _ in 0..120 {
    body.glide(tick, 1.5, 0.0)
    expect body.position.x > -50.0
  }
}

test "a body that lands on a rock slides to a stop on top of it" {
  rocks = [rock.pillar(0.0, 600.0, 100.0)]
  var body = body_at(50.0, 900.0, speed: 200.0), is_standing = false
  for _ in 0..600 {
    body.fall(tick)
    is_standing = body.collide(tick, rocks)
  }

  expect is_standing and body.velocity.length() < 1.0
  expect body.position.y.is_near(100.0 + radius, 1.0)
}

test "a wall stops even a very fast body" {
  rocks = [rock.pillar(300.0, 360.0, 900.0)]
  var body = body_at(0.0, 800.0, speed: 2000.0)
  for _ in 0..90 {
    body.fall(tick)
    _ = body.collide(tick, rocks)
    expect body.position.x < 300.0
  }
}
