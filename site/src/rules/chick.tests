import ./body { work_between }
import ./rock

const ground: List<Rock> = [rock.pillar(0.0, 1000.0, 100.0)]

fn chick_at(x: F64, y: F64, build: Build = Build {}) -> Chick {
  Chick { body: Body { position: Vector { x, y } }, build, coil: 1.0 }
}

fn after_gliding(take chick: Chick, seconds: Int) -> Chick {
  for _ in 0..seconds * 120 { chick.advance(1.0 / 120.0, true, 0.0, []) }
  chick
}

test "every flap lifts the chest, however tired or tilted the chick is" (
  puff: u8,
  wind_up: u8,
  pitch: i8,
  climb: i8,
) {
  var chick = Chick { ..chick_at(0.0, 0.0), puff: F64(puff) / 255.0, wind_up: F64(wind_up) / 255.0 }
  chick.body.pitch = F64(pitch) / 100.0
  chick.body.velocity.y = F64(climb) * 8.0
  after = flapped(chick).body
  expect after.velocity.y > chick.body.velocity.y and after.spin > 0.0
}

test "a hurried or breathless flap does less work than a full one" {
  fresh = chick_at(0.0, 0.0)

  // Being shoved at 3.2 m/s takes 20.5 joules, and rearing at 0.85 m/s takes another 1.4.
  expect work_between(fresh.body, flapped(fresh).body) == 21_925
  expect work_between(fresh.body, flapped(Chick { ..fresh, wind_up: 0.0 }).body) == 493
  expect work_between(fresh.body, flapped(Chick { ..fresh, puff: 0.0 }).body) == 1370
}

test "a kick in midair only swings the rump up" {
  before = chick_at(500.0, 171.0)
  expect kicked(before, ground).body == Body { ..before.body, spin: -4.5 }
}

test "a kick within reach of the ground springs forward and up" {
  expect kicked(chick_at(500.0, 170.0), ground).body.velocity == Vector { x: 360.0, y: 340.0 }
}

test "a kick springs forward off a roof, and straight up a wall" {
  off_roof = kicked(chick_at(500.0, 260.0), [rock.overhang(0.0, 1000.0, 300.0)]).body.velocity
  expect off_roof == Vector { x: 360.0, y: -130.0 }
  up_wall = kicked(chick_at(-50.0, 50.0), ground).body.velocity
  expect up_wall == Vector { y: 450.0 }
}

test "legs that haven't coiled spring less far" {
  hasty = Chick { ..chick_at(500.0, 170.0), coil: 0.0 }
  expect kicked(hasty, ground).body.velocity.x.is_near(72.0, 1e-9)
}

test "growth strengthens the half that grew, and not the other" {
  (eagle, lion) = (Build { eagle: 1.5 }, Build { lion: 1.5 })
  expect flapped(chick_at(0.0, 0.0, build: eagle)).body.velocity.length().is_near(480.0, 1e-9)
  expect flapped(chick_at(0.0, 0.0, build: lion)).body.velocity.length().is_near(320.0, 1e-9)
  expect kicked(chick_at(500.0, 170.0, build: eagle), ground).body.velocity.x == 360.0
  expect kicked(chick_at(500.0, 185.0, build: eagle), ground).body.velocity.x == 0.0
  expect kicked(chick_at(500.0, 185.0, build: lion), ground).body.velocity.x == 540.0
}

test "growth swings the body harder, and only the wings' growth stretches a glide" {
  eagle = chick_at(0.0, 0.0, build: Build { eagle: 1.5 })
  lion = chick_at(0.0, 0.0, build: Build { lion: 1.5 })
  expect flapped(eagle).body.spin == 7.5 and flapped(lion).body.spin == 5.0
  expect kicked(eagle, []).body.spin == -4.5 and kicked(lion, []).body.spin == -6.75
  plain = after_gliding(chick_at(0.0, 0.0), seconds: 6).body
  expect after_gliding(lion, seconds: 6).body == plain
  expect after_gliding(eagle, seconds: 6).body.position.y > plain.position.y + 50.0
}

test "the paws reach from the rump, so rearing brings them nearer the ground" {
  var chick = chick_at(500.0, 175.0)
  chick.body.pitch = 0.5
  expect chick.foothold(ground) is not none
  chick.body.pitch = -0.5
  expect chick.foothold(ground) is none
}

test "a spring soaks up a fall first, so it rises as high as one from rest" {
  var falling = chick_at(500.0, 170.0)
  falling.body.velocity.y = -500.0
  expect kicked(falling, ground).body.velocity == Vector { x: 360.0, y: 340.0 }
}

test "a kick uncoils the legs, whether or not it finds a rock" {
  expect kicked(chick_at(500.0, each(170.0, 600.0)), ground).coil == 0.0
}

test "a glide slowly brings the puff back" {
  expect after_gliding(Chick { ..chick_at(0.0, 0.0), puff: 0.0 }, seconds: 2).puff
    .is_near(0.1, 1e-9)
}

test "a rest on a rock brings the puff back" {
  var chick = Chick { ..chick_at(500.0, 130.0), puff: 0.0 }
  for _ in 0..180 { chick.advance(1.0 / 120.0, false, 0.0, ground) }
  expect chick.puff == 1.0
}
