import ./canyon { Ledge }
import ./stretches { Stretch }

const space = Button.key("Space")
const finger = Button.pointer(1)

// A long nest, then a stone in the river, and a goal that's too far to reach by accident.
const layout = Layout {
  nest: Ledge { left: -500.0, right: 150.0, height: 300.0 },
  ledges: [Ledge { left: 400.0, right: 500.0, height: 30.0 }],
  goal: Ledge { left: 9000.0, right: 9900.0, height: 100.0 },
  feathers: [Vector { x: 0.0, y: 420.0 }, Vector { x: 5000.0, y: 800.0 }],
}

fn hatchling() -> Flight { Flight(layout, Build {}) }

fn Flight.pass(edit self, ticks: Int) -> List<Happening> {
  var happenings = List<Happening>()
  for _ in 0..ticks { happenings += @step() }
  happenings
}

test "a press flaps once however often it repeats, and its release kicks once" {
  var flight = hatchling()
  expect flight.release(space) is none
  expect flight.press(space)?.move == :flap
  expect flight.press(space) is none
  expect flight.release(space)?.move == :spring(Vector { x: -17.0, y: 300.0 })
  expect flight.release(space) is none
  expect flight.strokes.size == 2
}

test "two buttons that overlap each get a flap and a kick" {
  var flight = hatchling()
  _ = flight.press(space)
  _ = flight.press(finger)
  _ = flight.release(space)
  expect flight.is_spread()
  _ = flight.release(finger)
  expect not flight.is_spread()
  expect flight.strokes.map(stroke => stroke.is_flap()) == [true, true, false, false]
}

test "a second button beats the wings once and kicks the legs once, like any other" {
  var flight = hatchling()
  flight.chick.body.position.y = 800.0
  _ = flight.press(space)
  expect flight.chick.body.velocity.length().is_near(320.0, 1e-9) and flight.chick.body.spin == 5.0

  // The wings haven't risen again, so this beat has 15% of their power.
  _ = flight.press(finger)
  expect flight.chick.body.velocity.length().is_near(368.0, 1e-9)
  expect flight.chick.body.spin.is_near(5.75, 1e-9)

  // Legs that haven't coiled have a fifth of theirs.
  _ = flight.release(space)
  expect flight.chick.body.spin.is_near(4.85, 1e-9)
  _ = flight.release(finger)
  expect flight.chick.body.spin.is_near(3.95, 1e-9)
}

test "a rock is lit only while a button is down and the paws can reach it" {
  var flight = hatchling()
  expect flight.foothold() is none
  _ = flight.press(space)
  flight.chick.body.position.y = 370.0
  expect flight.foothold()?.point == Vector { x: -17.0, y: 300.0 }
  flight.chick.body.position.y = 371.0
  expect flight.foothold() is none
}

test "work goes to the half that did it" {
  var flight = hatchling()
  _ = flight.press(space)
  expect flight.work() == Halves { eagle: 22 }

  // Uncoiled legs push 0.2 of 3.6 m/s forward, less 3% for speed, and √0.2 of 3.4 m/s up.
  _ = flight.release(space)
  expect flight.work() == Halves { eagle: 22, lion: 6 }
  _ = flight.pass(600)
  expect flight.work() == Halves { eagle: 22, lion: 6 }
}

test "feeble strokes add up" {
  var flight = aloft(Build {})
  _ = flight.press(space)
  for _ in 0..12 {
    _ = flight.press(finger)
    _ = flight.release(finger)
  }

  // A full flap takes 21.9 joules, a hurried one 0.49, and an uncoiled kick at the air 0.047.
  expect flight.work() == Halves { eagle: 28, lion: 1 }
}

test "a chick that's wedged in a crack has no fall for its wings to check" {
  var flight = Flight(Stretch.stair.layout(), Build {})
  flight.chick.body.position = Vector { x: 4475.0, y: 680.0 }
  _ = flight.pass(1200)
  expect flight.dunkings == 0 and flight.chick.body.position.y < 300.0
  _ = flight.press(space)
  expect flight.work() == Halves { eagle: 22 }
}

test "a feather is caught once" {
  var flight = hatchling()
  _ = flight.press(space)
  expect flight.pass(240) == [:caught_feather(Vector { x: 0.0, y: 420.0 })]
  expect flight.feathers_caught() == 1
}

test "a chick that falls in the river starts again on the last ledge, rested" {
  var flight = hatchling()
  flight.chick.body.position = Vector { x: 800.0, y: 50.0 }
  flight.chick.puff = 0.0
  expect flight.pass(240) == [:splashed, :climbed_out]
  expect flight.chick.body.position.distance_to(Vector { x: 450.0, y: 54.0 }) < 1.0
  expect flight.dunkings == 1 and flight.chick.puff == 1.0
}

test "going back stands the chick where it would climb out, rested, and its held button springs" {
  var flight = hatchling()
  _ = flight.press(space)
  _ = flight.pass(240)
  flight.chick.body = Body {
    position: Vector { x: 800.0, y: 500.0 },
    velocity: Vector { x: 300.0 },
    spin: 2.0,
  }

  flight.chick.puff = 0.0
  expect flight.go_back()
  expect flight.chick.body == Body { position: Vector { x: 450.0, y: 54.0 } }
  expect flight.chick.puff == 1.0 and flight.dunkings == 0 and flight.ticks == 240
  expect flight.feathers_caught() == 1 and flight.work() == Halves { eagle: 22 }
  expect flight.release(space)?.move == :spring(Vector { x: 433.0, y: 30.0 })
}

test "going back again and again visits every ledge in turn, and the chick can stand on each" {
  var flight = Flight(each(Stretch.all).layout(), Build {})
  flight.chick.body.position = Vector { x: flight.layout.finish_line() - 1.0, y: 800.0 }
  ticks = each(0, 120)
  for ledge in flight.layout.ledges.reversed() + [flight.layout.nest, flight.layout.nest] {
    expect flight.go_back()
    _ = flight.pass(ticks)
    expect flight.chick.is_standing and flight.dunkings == 0
    expect flight.chick.body.position.distance_to(ledge.takeoff()) < 2.0
  }
}

test "a chick can't go back from the river, at any tick until it has climbed out" {
  var flight = hatchling()
  flight.chick.body.position = Vector { x: 800.0, y: -1.0 }
  while not flight.step().has(:climbed_out) {
    before = copy flight
    expect not flight.go_back() and flight == before
  }

  expect flight.ticks == 84 and flight.go_back()
}

test "a feather that was caught is still gone after going back, and one that was missed is there" {
  var flight = hatchling()
  var caught = List<Happening>()
  for place in [layout.feathers[1], layout.feathers[1], layout.feathers[0], layout.feathers[0]] {
    flight.chick.body.position = place
    caught += flight.step()
    expect flight.go_back()
  }

  expect caught == [:caught_feather(layout.feathers[1]), :caught_feather(layout.feathers[0])]
  expect flight.feathers_caught() == 2
}

test "a kick at the water doesn't swim the chick forward" {
  var flight = hatchling()
  _ = flight.press(space)
  flight.chick.body = Body { position: Vector { x: 2000.0, y: -1.0 } }
  flight.chick.coil = 1.0
  expect flight.pass(1) == [:splashed] and flight.release(space)?.move == :swing
  _ = flight.pass(80)
  expect flight.is_swimming() and flight.chick.body.position.x == 2000.0
}

test "the paws can spring off an overhang that's in the layout" {
  overhang = Ledge { left: 1900.0, right: 2100.0, height: 500.0 }
  var flight = Flight(Layout { ..layout, overhangs: [overhang] }, Build {})
  _ = flight.press(space)
  flight.chick.body.position = Vector { x: 2017.0, y: 450.0 }
  expect flight.release(space)?.move == :spring(Vector { x: 2000.0, y: 500.0 })
}

test "warm air and a feather each give some puff back" {
  (x, y, puff) = each((2000.0, 500.0, 0.005), (5000.0, 800.0, 0.12), (3000.0, 500.0, 0.0))
  var flight = Flight(Layout { ..layout, thermals: [2000.0] }, Build {})
  flight.chick.body.position = Vector { x, y }
  flight.chick.puff = 0.0
  _ = flight.step()
  expect flight.chick.puff.is_near(puff, 1e-9)
}

test "the day ends at the finish line, or else at sunset" {
  var flight = hatchling()
  _ = flight.pass(75 * 120 - 1)
  expect flight.outcome() is none
  _ = flight.pass(1)
  expect flight.outcome() == :benighted
  flight.chick.body.position.x = 9060.0
  expect flight.outcome() == :arrived
}

type Input = press(Bool) | release(Bool) | wait(u8)

test "no playing puts the chick inside a rock, or speeds it up by a kick at the air" (
  inputs: List<Input>,
) {
  var flight = hatchling()
  for input in inputs {
    before = flight.chick.body
    match input {
      :press(is_key) => _ = flight.press(if is_key { space } else { finger })
      :wait(ticks) => _ = flight.pass(ticks)
      :release(is_key) => {
        _ = flight.release(if is_key { space } else { finger })
        is_near_rock = flight.rocks.any(rock => rock.contact(before.rump(), 70.0) is not none)
        expect is_near_rock or flight.chick.body.velocity == before.velocity
      }
    }

    expect flight.rocks.all(rock => rock.contact(flight.chick.body.position, 0.0) is none)
  }
}

// Half of four kilograms times the square of each speed, where the ends are 0.17 m from the middle.
fn joules_between(before: Body, after: Body) -> F64 {
  shove = after.velocity.distance_to(before.velocity) / 100.0
  2.0 * (shove.powi(2) + (0.17 * (after.spin - before.spin)).powi(2))
}

test "a day's work is what its strokes did to the body, however many and however feeble" (
  rhythm: List<(Bool, u8)>,
) {
  var flight = hatchling(), eagle = 0.0, lion = 0.0
  for (is_key, pause) in rhythm + rhythm + rhythm {
    (button, before) = (if is_key { space } else { finger }, flight.chick.body)
    if flight.held.has(button) {
      _ = flight.release(button)
      lion += joules_between(before, flight.chick.body)
    } else {
      _ = flight.press(button)
      eagle += joules_between(before, flight.chick.body)
    }

    _ = flight.pass(pause % 32)
  }

  // A total is in whole joules, and a stroke can be measured to the nearest thousandth of one.
  error = 0.5 + 0.0005 * F64(flight.strokes.size)
  expect F64(flight.work().eagle).is_near(eagle, error)
  expect F64(flight.work().lion).is_near(lion, error)
}

// A chick that's far above any rock, in still air.
fn aloft(build: Build) -> Flight {
  var flight = Flight(layout, build)
  flight.chick.body.position = Vector { x: 2000.0, y: 880.0 }
  flight
}

// How high the chick would be if it turned all of its speed into height, under a gravity of 900.
fn best_height(flight: Flight) -> F64 {
  body = flight.chick.body
  body.position.y + (body.velocity.x.powi(2) + body.velocity.y.powi(2)) / 1800.0
}

test "a glide that's kicked by a second button dives, and pays for its speed in height" {
  var plain = aloft(Build {})
  _ = plain.press(space)
  _ = plain.press(finger)
  _ = plain.pass(480)
  var kicked = copy plain
  expect kicked.release(finger)?.move == :swing and kicked.is_spread()
  at_kick = best_height(kicked)
  _ = plain.pass(60)
  _ = kicked.pass(60)
  (steady, diving) = (plain.chick.body, kicked.chick.body)
  expect diving.velocity.x > steady.velocity.x + 50.0
  expect diving.position.y < steady.position.y - 40.0
  expect best_height(kicked) < at_kick - 30.0
}

test "with one button too, a midair kick starts a dive that's paid for in height" {
  var kicked = aloft(Build {})
  _ = kicked.press(space)
  _ = kicked.pass(360)
  expect kicked.release(space)?.move == :swing

  // This one lets go and presses again in the same way, but its kick has no swing.
  var plain = copy kicked
  plain.chick.body.spin += 4.5
  (diving, steady) = (after_pressing_again(kicked), after_pressing_again(plain))
  expect diving.chick.body.velocity.x > steady.chick.body.velocity.x + 50.0
  expect diving.chick.body.position.y < steady.chick.body.position.y - 20.0
}

fn after_pressing_again(take flight: Flight) -> Flight {
  _ = flight.pass(4)
  _ = flight.press(space)
  _ = flight.pass(60)
  flight
}

test "in still air, only a flap adds energy, whatever is kicked or held" (
  wings: u8,
  legs: u8,
  inputs: List<Input>,
) {
  var flight =
    aloft(Build { eagle: 1.0 + 1.2 * F64(wings) / 255.0, lion: 1.0 + 1.2 * F64(legs) / 255.0 })
  for input in inputs {
    match input {
      :press(is_key) => _ = flight.press(if is_key { space } else { finger })
      :release(is_key) => {
        before = best_height(flight)
        _ = flight.release(if is_key { space } else { finger })
        expect best_height(flight) == before
      }
      :wait(ticks) => for _ in 0..ticks {
        // The chick is put back each time, so that it never reaches the river or the rim.
        flight.chick.body.position = Vector { x: 2000.0, y: 500.0 }
        before = best_height(flight)
        _ = flight.step()
        expect best_height(flight) < before
      }
    }
  }
}
