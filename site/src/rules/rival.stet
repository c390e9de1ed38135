// The chicks that fly with the player.
import ./flight { Flight }
import ./mother { mothers_flight }
import ./records { Records }
import ./replay { Replay }
import ./stretches { Stretch }

pub data Rival { key name: Text, replay: Replay }

pub fn line_up(stretch: Stretch, records: Records) -> List<Rival> {
  mother = Rival { name: "Mother", replay: mothers_flight(stretch) }
  best = records.get(stretch)?.best else return [mother]
  cues = best.cues else return [mother]
  [
    mother,
    Rival { name: "Your best", replay: Replay(stretch.layout(), best.build, cues, best.jumps) },
  ]
}

pub fn Rival.has_arrived(self) -> Bool { @replay.flight.outcome() == :arrived }

// Where it is, in words, for someone who can't see the canvas.
pub fn Rival.standing(self, player: Flight) -> Str {
  if @has_arrived() { return "has arrived" }
  (own, other) = (@replay.flight.chick.body.position, player.chick.body.position)
  if own == other { return "is with you" }
  if own.x > other.x { "is ahead" } else { "is behind" }
}
