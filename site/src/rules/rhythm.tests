import ./canyon { Layout, Ledge }
import ./flight { Button }
import ./growth { Build }

const button = Button.pointer(1)

// The chick starts on a ledge at this height, over a long, low plain.
fn starting_at(height: F64) -> Flight {
  layout = Layout {
    nest: Ledge { left: -500.0, right: 50.0, height },
    ledges: [Ledge { left: 60.0, right: 9000.0, height: 20.0 }],
    goal: Ledge { left: 9100.0, right: 9900.0, height: 20.0 },
  }

  Flight(layout, Build {})
}

fn Flight.beat(edit self, times: Int, hold: Int, rest: Int) {
  for _ in 0..times {
    _ = @press(button)
    for _ in 0..hold { _ = @step() }
    _ = @release(button)
    for _ in 0..rest { _ = @step() }
  }
}

test "a steady beat climbs, until the puff runs out" {
  var flight = starting_at(20.0)
  expect rhythm_of(flight) is none
  flight.beat(5, hold: 20, rest: 22)
  expect rhythm_of(flight) == :climbing and flight.chick.body.position.y > 300.0
  flight.beat(7, hold: 20, rest: 22)
  expect rhythm_of(flight) == :puffed
}

test "mashing is flailing, and gets less high than a steady beat" {
  var mashed = starting_at(20.0), steady = starting_at(20.0)
  mashed.beat(24, hold: 7, rest: 7)
  steady.beat(8, hold: 20, rest: 22)
  expect rhythm_of(mashed) == :flailing
  expect 2.0 * mashed.chick.body.position.y < steady.chick.body.position.y
}

test "letting go at each landing is bounding" {
  var flight = starting_at(20.0)
  for _ in 0..3 {
    _ = flight.press(button)
    _ = flight.step()
    while not flight.chick.is_standing { _ = flight.step() }
    _ = flight.release(button)
  }

  expect rhythm_of(flight) == :bounding
}

test "holding on is gliding in the air, but not on the ground" {
  var flight = starting_at(600.0)
  flight.beat(1, hold: 120, rest: 20)
  _ = flight.press(button)
  for _ in 0..120 { _ = flight.step() }
  expect rhythm_of(flight) == :gliding
  for _ in 0..1200 { _ = flight.step() }
  expect rhythm_of(flight) is none
}
