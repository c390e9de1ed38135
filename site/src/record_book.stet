// The records, as they're saved. They're kept apart from the journey, so they outlive it, and a
// change to them in another tab doesn't wake this one. Each change is made to the newest that's
// saved.
import storage
import ./rules/flight { Flight }
import ./rules/journey { Journey }
import ./rules/records { Records }
import ./rules/stretches { Stretch }

live saved = storage.slot("records", Records())
pub live all = @saved.value

// Returns the ticks of the best before this flight.
pub fn count_flight(stretch: Stretch, flight: Flight) -> Size? {
  @saved.change(it => it.count_flight(stretch, flight))
}

// There's seldom anything new in a journey, and then nothing is written, unless a save is overdue.
pub fn count_days(journey: Journey) {
  var counted = copy @all
  counted.count_days(journey)
  if counted != @all or @saved.has_failed { @saved.change(it => it.count_days(journey)) }
}
