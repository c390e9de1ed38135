// The best that has been flown down each stretch, by this chick or any before it.
import json { Json }
import ./flight { Flight, tick }
import ./growth { Build }
import ./journey { Journey }
import ./replay { Cue }
import ./stretches { Stretch }

// The quickest flight. A day that was saved before there were records has no cues.
pub data Best { ticks: Size, build: Build, cues: List<Cue>? = none }
  where 1.0 <= build.eagle <= 2.21 and 1.0 <= build.lion <= 2.21

pub Best is Json

pub fn Best.seconds(self) -> F64 { F64(@ticks) * tick }

// The most feathers needn't have been caught on the quickest flight.
pub data Record { best: Best, feathers: Size }
pub Record is Json

// The records that there would be if this were the only flight.
fn Record.of(flight: Flight) -> Record {
  best = Best { ticks: flight.ticks, build: flight.chick.build, cues: flight.strokes.map(Cue.of) }
  Record { best, feathers: flight.feathers_caught() }
}

pub type Records { stretches: Map<Stretch, Record> = Map() }
pub Records is Json

pub fn Records.new() -> Records { Records {} }

pub fn Records.get(self, stretch: Stretch) -> read Record? { @stretches.get(stretch) }

// Counts a flight if it has arrived, and returns the ticks of the best before it.
pub fn Records.count_flight(edit self, stretch: Stretch, flight: Flight) -> Size? {
  earlier = @get(stretch)?.best.ticks
  if flight.outcome() == :arrived { @count(stretch, Record.of(flight)) }
  earlier
}

// Counts a journey's finished days. One that has been counted already changes nothing.
pub fn Records.count_days(edit self, journey: Journey) {
  for arrival in journey.arrivals() {
    best = Best { ticks: arrival.day.ticks, build: arrival.build }
    @count(arrival.stretch, Record { best, feathers: arrival.day.feathers })
  }
}

// A tie keeps the older flight.
fn Records.count(edit self, stretch: Stretch, flown: Record) {
  edit record = @stretches.get_or_insert(stretch, flown)
  if flown.best.ticks < record.best.ticks { record.best = flown.best }
  record.feathers = max(record.feathers, flown.feathers)
}
