import ./pilot { play, play_unevenly }

fn day(eagle: Size, lion: Size, has_arrived: Bool = true) -> Day {
  Day { has_arrived, ticks: 1200, feathers: 0, dunkings: 0, work: Halves { eagle, lion } }
}

test "each night is divided by itself, so a busy day doesn't outweigh a quiet one" {
  journey = Journey { days: [day(9000, 1000), day(1, 3)] }
  expect journey.growth() == Halves { eagle: 115, lion: 85 }
}

test "a stretch that wasn't finished comes again, but its work still counts" {
  journey = Journey { days: [day(1, 0), day(0, 1, has_arrived: false)] }
  expect journey.today() == 3 and journey.stretch() == :stones
  expect journey.growth() == Halves { eagle: 100, lion: 100 }
}

test "sunsets go on making the chick stronger, long after a week" {
  build = Journey { days: List.filled(20, day(3, 1, has_arrived: false)) }.build()

  // That's 1,500 points and 500, and a strength is 1 + 1.2 × points / (points + 900).
  expect build.eagle.is_near(1.75, 1e-9) and build.lion.is_near(1.0 + 3.0 / 7.0, 1e-9)
}

test "a day counts once" {
  var journey = Journey()
  tomorrow = Journey { days: [day(1, 1)] }
  expect journey.move_on(Journey(), tomorrow)
  expect not journey.move_on(Journey(), tomorrow)
  expect journey.days.size == 1
}

expect Journey { days: [day(61, 39)] }.nature() == :eagle
expect Journey { days: [day(60, 40)] }.nature() == :griffin
expect Journey { days: [day(40, 60)] }.nature() == :griffin
expect Journey { days: [day(39, 61)] }.nature() == :lion

fn raised(style: pilot.Style) -> Journey {
  var journey = Journey()
  while journey.stretch() is some(stretch) and journey.today() < 20 {
    var flight = Flight(stretch.layout(), journey.build())
    play(edit flight, style)
    journey.sleep(Day.of(flight))
  }

  journey
}

test "a week of flapping raises an eagle, a week of kicking a lion, and some of each a griffin" {
  (flier, bounder, scrambler) = (raised(:flier), raised(:bounder), raised(:scrambler))
  expect flier.days.size == 7 and flier.nature() == :eagle
  expect bounder.days.size == 7 and bounder.nature() == :griffin
  expect scrambler.days.size == 7 and scrambler.nature() == :lion
}

// The one try of the bounding pilot's that's flown on each stretch, in order.
const winning_seeds = [0, 1, 0, 3, 5, 0, 1]

test "one journey from the nest beats all of the mother's times, with one fixed flight a day" {
  var journey = Journey()
  for i, stretch in Stretch.all {
    expect journey.stretch() == stretch
    var flight = Flight(stretch.layout(), journey.build())
    play_unevenly(edit flight, :bounder, winning_seeds[i])
    expect Day.of(flight).beats_par(stretch)
    journey.sleep(Day.of(flight))
  }
}

test "flapping alone never beats the mother's time" {
  flier = raised(:flier)
  for i, stretch in Stretch.all { expect not flier.days[i].beats_par(stretch) }
}

test "a sunset doesn't put a later day up against another stretch's time" {
  sunset = Day { ..day(1, 1, has_arrived: false), ticks: 75 * 120 }
  in_24 = Day { ..day(1, 1), ticks: 24 * 120 }
  expect Journey { days: [sunset, in_24] }.pars_beaten() == 0
  expect Journey { days: [sunset, in_24, sunset, in_24] }.pars_beaten() == 1
}
