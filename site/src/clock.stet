// The game's clock, which turns the seconds between frames into ticks.
import ./game
import ./rules/flight { tick }
import ./show

// Time that has passed but doesn't yet make up a whole tick.
var spare_seconds = 0.0

pub fn reset() { @spare_seconds = 0.0 }

pub fn advance(seconds: F64) {
  if game.is_ticking() { @spare_seconds += seconds }
  while @spare_seconds >= tick and game.is_ticking() {
    @spare_seconds -= tick
    game.step()
  }

  // A flight's last frame is shown as a flight, so the phase only changes afterward.
  show.frame(seconds, @spare_seconds)
  game.change_phase_if_due(seconds)
}
