// Puts a name to the rhythm that the player has found. The name has no effect on the flight.
import ./flight { Flight, Stroke }

pub table Rhythm | title: Str {
  gliding        | "Gliding"
  climbing       | "Climbing"
  bounding       | "Bounding"
  flailing       | "Too fast! Slow your beat"
  puffed         | "Out of puff! Glide or land"
}

pub fn rhythm_of(flight: Flight) -> Rhythm? {
  flaps = since(flight, 1.3).filter(stroke => stroke.is_flap())
  if since(flight, 0.7).count(stroke => stroke.is_flap()) >= 4 { return :flailing }
  if flight.chick.is_winded() and not flaps.is_empty() { return :puffed }
  if is_rising(flaps) { return :climbing }
  if is_bounding(flight) { return :bounding }
  is_settled = flight.is_spread() and since(flight, 0.5).is_empty()
  if is_settled and not flight.chick.is_standing and not flight.is_swimming() {
    :gliding
  } else {
    none
  }
}

// The strokes of the last few seconds.
fn since(flight: Flight, seconds: F64) -> [Stroke] {
  start = flight.seconds() - seconds
  flight.strokes[flight.strokes.partition_point(stroke => stroke.seconds() <= start)..]
}

fn is_rising(flaps: [Stroke]) -> Bool {
  [.., first, second, third] = flaps else return false
  first.position.y + 10.0 < second.position.y and second.position.y + 10.0 < third.position.y
}

// The last two kicks both sprang off rock, and the chick got somewhere between them.
fn is_bounding(flight: Flight) -> Bool {
  kicks = since(flight, 4.5).filter(stroke => stroke.is_kick())
  [.., earlier, later] = kicks else return false
  earlier.move is :spring(_)
    and later.move is :spring(_)
    and later.position.x - earlier.position.x > 100.0
}
