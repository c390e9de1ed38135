import ./flight { Flight }
import ./growth { Build, Halves }
import ./pilot { Style, play }
import ./rock

// A hatchling, and the two most lopsided chicks that a week can raise.
const builds: List<Build> = [Build {}, Build { eagle: 1.5 }, Build { lion: 1.5 }]

fn played(layout: Layout, build: Build, style: Style) -> Flight {
  var flight = Flight(layout, build)
  play(edit flight, style)
  flight
}

test "any chick can finish any stretch before sunset, by flying or by bounding" {
  flight = played(each(Stretch.all).layout(), each(builds), each(Style.all))
  expect flight.outcome() == :arrived
}

// Sunsets can raise a half without end. These points make it 100%, 110%, 137%, 160% and 175%, and
// then 188%, 200%, 210% and its limit of 220%.
const long_growth: List<Size> = [0, 82, 400, 900, 1500]
const endless_growth: List<Size> = [2500, 4500, 9900, 1_000_000_000]

test "every pilot finishes every stretch on wings of up to 175%, whatever the legs" {
  set_time_limit(120s)
  growth = Halves { eagle: each(long_growth), lion: each(long_growth + endless_growth) }
  flight = played(each(Stretch.all).layout(), Build.after(growth), each(Style.all))
  expect flight.outcome() == :arrived
}

// Such wings hit a low roof at every flap, and now and then that defeats one style of flying.
test "no number of nights leaves a chick with a stretch that no pilot can finish" {
  set_time_limit(120s)
  growth = Halves { eagle: each(endless_growth), lion: each(long_growth + endless_growth) }
  layout = each(Stretch.all).layout()
  expect Style.all.any(style => played(layout, Build.after(growth), style).outcome() == :arrived)
}

test "a hatchling that climbs out of the river on any ledge can still finish" {
  layout = each(Stretch.all).layout()
  for i, perch in layout.ledges {
    rest = Layout { ..layout, nest: perch, ledges: layout.ledges[i + 1..] }
    expect played(rest, Build {}, :bounder).outcome() == :arrived
  }
}

test "on the stones, flying works the eagle, and bounding works the lion and is quicker" {
  flown = played(Stretch.stones.layout(), Build {}, :flier)
  bounded = played(Stretch.stones.layout(), Build {}, :bounder)
  expect flown.work().eagle > 2 * flown.work().lion
  expect bounded.work().lion > 2 * bounded.work().eagle
  expect bounded.seconds() < flown.seconds()
}

test "ledges and hints are in order, and no feather is buried in a rock" {
  layout = each(Stretch.all).layout()
  (perches, rocks) = (layout.perches(), layout.rocks())
  for i in 1..perches.size { expect perches[i - 1].right < perches[i].left }
  for i in 1..layout.hints.size { expect layout.hints[i - 1].x < layout.hints[i].x }
  for feather in layout.feathers { expect rock.nearest_contact(rocks, feather, 25.0) is none }
}
