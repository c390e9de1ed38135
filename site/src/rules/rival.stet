// The chicks that fly with the player.
import ./flight { Flight }
import ./mother { mothers_flight }
import ./replay { Replay }
import ./stretches { Stretch }

pub data Rival { key name: Text, replay: Replay }

pub fn line_up(stretch: Stretch) -> List<Rival> {
  [Rival { name: "Mother", replay: mothers_flight(stretch) }]
}

pub fn Rival.has_arrived(self) -> Bool { @replay.flight.outcome() == :arrived }

// Where it is, in words, for someone who can't see the canvas.
pub fn Rival.standing(self, player: Flight) -> Str {
  if @has_arrived() { return "has arrived" }
  (own, other) = (@replay.flight.chick.body.position, player.chick.body.position)
  if own == other { return "is with you" }
  if own.x > other.x { "is ahead" } else { "is behind" }
}
