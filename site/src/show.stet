// What the player sees and hears of the game. It follows the game, and never changes it.
import ./art/scene { Scene }
import ./game
import ./hud { measure_screen }
import ./rules/flight { Flight, Happening, Stroke }
import ./rules/growth { Build }
import ./rules/stretches { Stretch }
import ./sound

// The saved day takes the place of this before the first frame.
pub var scene = Scene(Flight(Stretch.first_hop.layout(), Build {}), measure_screen(), 0)

pub fn new_flight() {
  @scene = Scene(game.flight, measure_screen(), Int(game.stretch))
}

pub fn homecoming() { @scene.go_home(game.flight.layout, measure_screen()) }
pub fn jump() { @scene.show_jump(game.flight, measure_screen()) }

pub fn stroke(made: Stroke) {
  @scene.show_stroke(made)

  // A stroke that did more work is louder.
  force = min(0.25 + F64(made.millijoules) / 40_000.0, 1.0)
  match made.move {
    :flap => sound.play(:flap, force: force)
    :swing => sound.play(:swing)
    :spring(_) => sound.play(:spring, force: force)
  }
}

pub fn happening(what: Happening) {
  @scene.show_happening(what, game.flight, measure_screen())
  match what {
    :caught_feather(_) => sound.play(:feather)
    :splashed => sound.play(:splash)
    :climbed_out => return
  }
}

pub fn outcome() {
  if game.flight.outcome() == :arrived {
    sound.play(:chirp)
  } else {
    @scene.carry_back(game.flight.layout, measure_screen())
  }
}

// Moves the picture on by a frame that took `seconds`. `ahead` is the time since the last tick.
pub fn frame(seconds: F64, ahead: F64) {
  match game.phase {
    :morning | :home | :races | :ready => @scene.show_still(seconds, measure_screen())
    :paused => return
    :flying => {
      @scene.show_rivals(seconds, game.rivals, ahead)
      @scene.show_flight(seconds, measure_screen(), game.flight, ahead)
    }
    :dusk | :night => {
      @scene.show_rivals(seconds, game.rivals, ahead)
      @scene.show_nightfall(seconds, measure_screen(), game.journey.build())
    }
    :finishing | :finished => {
      @scene.show_rivals(seconds, game.rivals, ahead)
      @scene.show_landing(seconds, measure_screen())
    }
  }
}
