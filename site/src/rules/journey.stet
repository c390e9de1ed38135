// The days that a chick has lived. Only what happened is kept, and its growth is worked out from
// that, so the two can't disagree.
import json { Json }
import ./flight { Flight, tick }
import ./growth { Build, Halves, divide, nightly_growth }
import ./stretches { Stretch }

pub data Day { has_arrived: Bool, ticks: u16, feathers: u8, dunkings: u8, work: Halves }
pub Day is Json

pub fn Day.of(flight: Flight) -> Day {
  claim result.work == flight.work()
  claim result.ticks == flight.ticks and result.dunkings == flight.dunkings
  claim result.feathers == flight.layout.feathers.size - flight.feathers_left.size

  Day {
    has_arrived: flight.outcome() == :arrived,
    ticks: u16(flight.ticks),
    feathers: u8(flight.feathers_caught()),
    dunkings: u8(flight.dunkings),
    work: flight.work(),
  }
}

pub fn Day.seconds(self) -> F64 { F64(@ticks) * tick }

pub fn Day.beats_par(self, stretch: Stretch) -> Bool {
  @has_arrived and stretch.is_beaten_in(@ticks)
}

pub type Journey { pub readonly days: List<Day> = [] }
pub Journey is Json

pub fn Journey.new() -> Journey { Journey {} }

// The number of the day that comes next.
pub fn Journey.today(self) -> Int { @days.size + 1 }

pub fn Journey.stretches_done(self) -> Size { @days.count(day => day.has_arrived) }

pub fn Journey.has_finished(self, stretch: Stretch) -> Bool { Int(stretch) < @stretches_done() }

// The stretch to fly next, or none once the chick is home. One that wasn't finished comes again.
pub fn Journey.stretch(self) -> Stretch? { Stretch.all.get(@stretches_done()) }

pub fn Journey.seconds(self) -> F64 { F64(@days.sum(day => Int(day.ticks))) * tick }

// A stretch that's flown again has its feathers put back, so only finished days count.
pub fn Journey.feathers(self) -> Int {
  @days.sum(day => if day.has_arrived { Int(day.feathers) } else { 0 })
}

pub fn Journey.growth(self) -> Halves {
  claim result.eagle == @days.sum(day => divide(day.work).eagle)
  claim result.lion == @days.sum(day => divide(day.work).lion)

  var growth = Halves {}
  for day in @days {
    night = divide(day.work)
    growth.eagle += night.eagle
    growth.lion += night.lion
  }

  growth
}

pub fn Journey.build(self) -> Build { Build.after(@growth()) }

// A day that finished its stretch, and the strength that flew it.
pub data Arrival { stretch: Stretch, day: Day, build: Build }

pub fn Journey.arrivals(self) -> List<Arrival> {
  claim every arrival in result { arrival.day.has_arrived and @days.has(arrival.day) }

  var arrivals = List<Arrival>()
  for i, day in @days {
    if not day.has_arrived { continue }
    stretch = Stretch.all.get(arrivals.size) else break
    arrivals.push(Arrival { stretch, day, build: Journey { days: copy @days[..i] }.build() })
  }

  arrivals
}

pub fn Journey.pars_beaten(self) -> Size {
  @arrivals().count(arrival => arrival.day.beats_par(arrival.stretch))
}

pub fn Journey.sleep(edit self, day: Day) {
  claim @days == old @days + [day]
  claim @growth().eagle == old @growth().eagle + divide(day.work).eagle
  claim @growth().lion == old @growth().lion + divide(day.work).lion

  @days.push(day)
}

// Moves on to `next`, but only from the journey that was `seen`. So a day that's flown in two tabs
// counts once, and neither tab can change a chick that it hasn't shown.
pub fn Journey.move_on(edit self, seen: Journey, next: Journey) -> Bool {
  claim result == (old @days == seen.days)
  claim @days == if result { next.days } else { old @days }

  if @days != seen.days { return false }
  @days = next.days
  true
}

pub table Nature | title: Str       | remark: Str {
  eagle          | "Mostly Eagle"   | "The back half is chiefly luggage, and has decided to enjoy the view."
  griffin        | "A True Griffin" | "The two halves have come to an agreement. Neither will say who won."
  lion           | "Mostly Lion"    | "The wings are considered a nice way to get from one rock to the next."
}

// What the chick has turned into. A half with more than three fifths of the growth is in charge.
pub fn Journey.nature(self) -> Nature {
  growth = @growth()
  if 2 * growth.eagle > 3 * growth.lion { return :eagle }
  if 2 * growth.lion > 3 * growth.eagle { :lion } else { :griffin }
}
