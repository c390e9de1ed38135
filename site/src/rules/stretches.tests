import ./body { Body }
import ./flight { Flight }
import ./growth { Build, Halves }
import ./pilot { Style, play }
import ./rock
import ./vector { Vector }

// A hatchling, and the two most lopsided chicks that a week can raise.
const builds: List<Build> = [Build {}, Build { eagle: 1.5 }, Build { lion: 1.5 }]

fn played(layout: Layout, build: Build, style: Style) -> Flight {
  var flight = Flight(layout, build)
  play(edit flight, style)
  flight
}

test "any chick can finish any stretch before sunset, by flying or by bounding" {
  flight = played(each(Stretch.all).layout(), each(builds), each(Style.all))
  expect flight.outcome() == :arrived
}

// Sunsets can raise a half without end. These points make it 100%, 110%, 137%, 160% and 175%, and
// then 188%, 200%, 210% and its limit of 220%.
const long_growth: List<Size> = [0, 82, 400, 900, 1500]
const endless_growth: List<Size> = [2500, 4500, 9900, 1_000_000_000]

test "every pilot finishes every stretch on wings of up to 175%, whatever the legs" {
  set_time_limit(120s)
  growth = Halves { eagle: each(long_growth), lion: each(long_growth + endless_growth) }
  flight = played(each(Stretch.all).layout(), Build.after(growth), each(Style.all))
  expect flight.outcome() == :arrived
}

// Such wings hit a low roof at every flap, and now and then that defeats one style of flying.
test "no number of nights leaves a chick with a stretch that no pilot can finish" {
  set_time_limit(120s)
  growth = Halves { eagle: each(endless_growth), lion: each(long_growth + endless_growth) }
  layout = each(Stretch.all).layout()
  expect Style.all.any(style => played(layout, Build.after(growth), style).outcome() == :arrived)
}

test "a hatchling that climbs out of the river on any ledge can still finish" {
  layout = each(Stretch.all).layout()
  for i, perch in layout.ledges {
    rest = Layout { ..layout, nest: perch, ledges: layout.ledges[i + 1..] }
    expect played(rest, Build {}, :bounder).outcome() == :arrived
  }
}

test "on the stones, flying works the eagle, and bounding works the lion and is quicker" {
  flown = played(Stretch.stones.layout(), Build {}, :flier)
  bounded = played(Stretch.stones.layout(), Build {}, :bounder)
  expect flown.work().eagle > 2 * flown.work().lion
  expect bounded.work().lion > 2 * bounded.work().eagle
  expect bounded.seconds() < flown.seconds()
}

// Work is measured from the body's speed, so that has to be the speed that it's seen to have.
test "a body that has come to rest has no speed, wherever in the canyon it was dropped" {
  set_time_limit(120s)
  (layout, is_spread) = (each(Stretch.all).layout(), each(false, true))
  (rocks, tick) = (layout.rocks(), 1.0 / 120.0)
  var resting = 0
  for ledge in layout.perches()[1..] {
    for before in [-60.0, 20.0, 75.0] {
      var body = Body { position: Vector { x: ledge.left - before, y: ledge.height + 40.0 } }
      var earlier = body.position
      for ticks in 0..720 {
        if ticks == 600 { earlier = body.position }
        if is_spread { body.glide(tick, 1.0, 0.0) } else { body.fall(tick) }
        _ = body.collide(tick, rocks)
      }

      if body.position.y > 0.0 and body.position.distance_to(earlier) < 2.0 {
        resting += 1
        expect body.velocity.length() < 20.0
      }
    }
  }

  expect resting > 0
}

test "ledges and hints are in order, and no feather is buried in a rock" {
  layout = each(Stretch.all).layout()
  (perches, rocks) = (layout.perches(), layout.rocks())
  expect layout.is_ordinary()
  for i in 1..perches.size { expect perches[i - 1].right < perches[i].left }
  for i in 1..layout.hints.size { expect layout.hints[i - 1].x < layout.hints[i].x }
  for feather in layout.feathers { expect rock.nearest_contact(rocks, feather, 25.0) is none }
}
