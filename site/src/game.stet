// The state of the game, and the only way in for presses and releases.
import ./art/camera { Screen }
import ./art/scene { Scene }
import ./rules/flight { Button, Flight, ticks_per_second }
import ./rules/growth { Build }
import ./rules/stretches { Stretch }

const tick = 1.0 / F64(ticks_per_second)

pub type Phase = morning | flying | paused

pub var phase = Phase.morning
pub var stretch = Stretch.first_hop
pub var flight = Flight(Stretch.first_hop.layout(), Build {})
pub var scene = Scene(@flight, screen(), 0)

// Time that has passed but doesn't yet make up a whole tick.
var spare_seconds = 0.0

pub fn screen() -> Screen {
  (width, height) = Window.size()
  Screen { width: F64(max(width, 1)), height: F64(max(height, 1)) }
}

// The press that starts or resumes a flight is a flap like any other.
pub fn press(button: Button) {
  @phase = :flying
  _ = @flight.press(button)
}

pub fn release(button: Button) { _ = @flight.release(button) }

// Pausing lets go of every button, since a release in another window would never be heard.
pub fn pause() {
  if @phase != :flying { return }
  for button in copy @flight.held { release(button) }
  @phase = :paused
}

task pause_when_away {
  loop {
    await Window.wait_for(["blur", "visibilitychange"])
    pause()
  }
}

pub fn advance(seconds: F64) {
  match @phase {
    :morning => @scene.show_morning(seconds, screen())
    :flying => fly(seconds)
    :paused => return
  }
}

fn fly(seconds: F64) {
  @spare_seconds += seconds
  while @spare_seconds >= tick {
    @spare_seconds -= tick
    _ = @flight.step()
  }

  @scene.show_flight(seconds, screen(), @flight, @spare_seconds)
}
