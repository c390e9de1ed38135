import ./flight { Flight }
import ./replay { finish }

fn flown(stretch: Stretch) -> Flight {
  var replay = mothers_flight(stretch)
  finish(edit replay)
  replay.flight
}

// The race's card measures from her stated time, so beating that is beating the chick that's seen.
test "she arrives at her stated time, to the tick, and without a splash" {
  stretch = each(Stretch.all)
  flight = flown(stretch)
  expect flight.outcome() == :arrived and flight.dunkings == 0
  expect flight.ticks == stretch.par * 120
}

test "she sets off at once, with one button, and no faster than a thumb can follow" {
  stretch = each(Stretch.all)
  strokes = flown(stretch).strokes
  expect strokes.size == beats(stretch).size and strokes[0].ticks == 0
  for i, stroke in strokes { expect stroke.is_flap() == (i % 2 == 0) }
  for i in 1..strokes.size {
    expect strokes[i].seconds() - strokes[i - 1].seconds() > 0.07
  }
}

test "she has grown by one evenly split night for each earlier stretch" {
  (stretch, strength) = each((Stretch.first_hop, 1.0), (:long_water, 1.12), (:eyrie, 1.3))
  build = flown(stretch).chick.build
  expect build.eagle.is_near(strength, 1e-9) and build.lion.is_near(strength, 1e-9)
}
