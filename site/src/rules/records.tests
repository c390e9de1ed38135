import ./growth { Halves }
import ./journey { Day }
import ./pilot { Style, play }
import ./replay { Replay, finish }
import ./rival { line_up }

fn flown(style: Style, build: Build) -> Flight {
  var flight = Flight(Stretch.stones.layout(), build)
  play(edit flight, style)
  flight
}

test "a record's flight can be flown again after it has been saved, at the strength that flew it" {
  flight = flown(each(Style.all), Build.after(Halves { eagle: 137, lion: 263 }))
  var records = Records()
  expect records.count_flight(:stones, flight) is none
  best = json.decode<Records>(json.encode(records)).get(:stones)?.best else panic("no record")
  var replay = Replay(Stretch.stones.layout(), best.build, best.cues else [], best.jumps)
  finish(edit replay)
  expect replay.flight.chick == flight.chick and replay.flight.ticks == best.ticks
  expect records.get(:first_hop) is none
}

test "a saved best that went back is a rival that goes back too, and arrives at its time" {
  var flight = Flight(Stretch.stones.layout(), Build {})
  play(edit flight, :bounder, until_x: 3000.0)
  expect flight.go_back()
  play(edit flight, :bounder)
  var records = Records()
  _ = records.count_flight(:stones, flight)
  var replay = copy line_up(:stones, json.decode<Records>(json.encode(records)))[1].replay
  finish(edit replay)
  expect replay.flight.chick == flight.chick and replay.flight.ticks == flight.ticks
}

test "a best that was saved before there was going back still opens, with no jumps" {
  saved = `{"ticks": 9, "build": {"eagle": 1.0, "lion": 1.0}, "cues": [{"press": 0}]}`
  expect json.decode<Best>(saved) == Best { ticks: 9, build: Build {}, cues: [Cue.press(0)] }
}

test "a flight that's unfinished, or that the sun set on, isn't counted" {
  var flight = Flight(Stretch.stones.layout(), Build {})
  for _ in 0..each(100, 9000) { _ = flight.step() }
  var records = Records()
  expect records.count_flight(:stones, flight) is none and records.get(:stones) is none
}

test "each flight is told the best before it, whether or not it beats that" {
  (slow, quick) = (flown(:flier, Build {}), flown(:bounder, Build {}))
  var records = Records()
  expect [slow, quick, slow].map(flight => records.count_flight(:stones, flight))
    == [none, slow.ticks, quick.ticks]
}

type Few = u8 where it < 4

test "the best is the first of the quickest, and the feathers are the most on any flight" (
  flights: List<(Bool, Few, Few)>,
) {
  var records = Records()
  for i, (is_stones, ticks, feathers) in flights {
    // Each flight's strength tells it from the others.
    best = Best { ticks, build: Build.after(Halves { eagle: i }) }
    records.count(if is_stones { :stones } else { :teeth }, Record { best, feathers })
  }

  stones = flights.filter(flight => flight.0)
  quickest = stones.map(flight => Int(flight.1)).min()
  first = flights.find_where(flight => flight.0 and Int(flight.1) == quickest)
  expect records.get(:stones)?.best.ticks == quickest
  expect records.get(:stones)?.best.build == first.map(i => Build.after(Halves { eagle: i }))
  expect records.get(:stones)?.feathers == stones.map(flight => Int(flight.2)).max()
}

fn day(ticks: u16, feathers: u8, lion: Size, has_arrived: Bool = true) -> Day {
  Day { has_arrived, ticks, feathers, dunkings: 0, work: Halves { eagle: 1, lion } }
}

test "an old save's finished days count at the strength of their mornings, and its sunsets don't" {
  var journey = Journey(), records = Records()
  journey.sleep(day(3660, 10, 1))
  journey.sleep(day(9000, 17, 0, has_arrived: false))
  journey.sleep(day(2880, 9, 1))
  records.count_days(journey)
  expect records.get(:first_hop)
    == Record { best: Best { ticks: 3660, build: Build {} }, feathers: 10 }
  build = Build.after(Halves { eagle: 150, lion: 50 })
  expect records.get(:stones) == Record { best: Best { ticks: 2880, build }, feathers: 9 }
  expect records.stretches.size == 2
}

test "a day that was counted as it arrived keeps its flight when the journey is counted" {
  var flight = Flight(Stretch.first_hop.layout(), Build {})
  play(edit flight, :bounder)
  var journey = Journey(), records = Records()
  _ = records.count_flight(:first_hop, flight)
  journey.sleep(Day.of(flight))
  records.count_days(journey)
  expect records.get(:first_hop) == Record.of(flight)
}

test "a saved record can't have a strength that no chick could" {
  (strength, is_read) = each((1.0, true), (2.2, true), (-1.0, false), (1e300, false))
  saved = json.fill(`{"ticks": 9, "build": {"eagle": 1.5, "lion": ?}}`, strength)
  expect (json.try_decode<Best>(saved) is not none) == is_read
}
