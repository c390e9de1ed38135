// The best that has been flown down each stretch, by this chick or any before it.
import json { Json }
import ./flight { Flight, Jump, tick }
import ./growth { Build }
import ./journey { Journey }
import ./replay { Cue }
import ./stretches { Stretch }

// The quickest flight. A day that was saved before there were records has no cues. A jump isn't
// a kind of cue, since a tab with an older version of the game would find all the records
// unreadable, and save over them.
pub data Best { ticks: Size, build: Build, cues: List<Cue>? = none, jumps: List<Jump> = [] }
  where 1.0 <= build.eagle <= 2.21 and 1.0 <= build.lion <= 2.21

pub Best is Json

pub fn Best.seconds(self) -> F64 { F64(@ticks) * tick }

// The most feathers needn't have been caught on the quickest flight.
pub data Record { best: Best, feathers: Size }
pub Record is Json

// The records that there would be if this were the only flight.
fn Record.of(flight: Flight) -> Record {
  claim result.best.ticks == flight.ticks and identical(result.best.build, flight.chick.build)
  claim result.feathers == flight.layout.feathers.size - flight.feathers_left.size
  claim result.best.cues == flight.strokes.map(Cue.of) and result.best.jumps == flight.jumps

  cues = flight.strokes.map(Cue.of)
  best = Best { ticks: flight.ticks, build: flight.chick.build, cues, jumps: flight.jumps }
  Record { best, feathers: flight.feathers_caught() }
}

pub type Records { stretches: Map<Stretch, Record> = Map() }
  // No record is ever lost or gets worse, and only a quicker flight takes the place of a best.
  claim every method {
    every stretch, was in old @stretches {
      @stretches.get(stretch) is some(now)
        and now.feathers >= was.feathers
        and (now.best.ticks < was.best.ticks or identical(now.best, was.best))
    }
  }

pub Records is Json

pub fn Records.new() -> Records { Records {} }

pub fn Records.get(self, stretch: Stretch) -> read Record? { @stretches.get(stretch) }

// Counts a flight if it has arrived, and returns the ticks of the best before it.
pub fn Records.count_flight(edit self, stretch: Stretch, flight: Flight) -> Size? {
  claim result == old @get(stretch)?.best.ticks
  claim if flight.outcome() != :arrived { identical(self, old self) }
  claim if flight.outcome() == :arrived { has_counted(old self, self, stretch, Record.of(flight)) }

  earlier = @get(stretch)?.best.ticks
  if flight.outcome() == :arrived { @count(stretch, Record.of(flight)) }
  earlier
}

// Counts a journey's finished days. One that has been counted already changes nothing.
pub fn Records.count_days(edit self, journey: Journey) {
  claim before Records.count(_, _, flown) {
    any day in journey.days {
      day.has_arrived and day.ticks == flown.best.ticks and day.feathers == flown.feathers
    }
  }

  for arrival in journey.arrivals() {
    best = Best { ticks: arrival.day.ticks, build: arrival.build }
    @count(arrival.stretch, Record { best, feathers: arrival.day.feathers })
  }
}

// A tie keeps the older flight.
fn Records.count(edit self, stretch: Stretch, flown: Record) {
  claim has_counted(old self, self, stretch, flown)

  edit record = @stretches.get_or_insert(stretch, flown)
  if flown.best.ticks < record.best.ticks { record.best = flown.best }
  record.feathers = max(record.feathers, flown.feathers)
}

// The stretch has the better of each record, and the other stretches are as they were.
spec fn has_counted(before: Records, after: Records, stretch: Stretch, flown: Record) -> Bool {
  was = before.get(stretch) else flown
  now = after.get(stretch) else return false
  identical(now.best, if flown.best.ticks < was.best.ticks { flown.best } else { was.best })
    and now.feathers == max(was.feathers, flown.feathers)
    and every other: Stretch {
      other == stretch or identical(after.get(other), before.get(other))
    }
}
