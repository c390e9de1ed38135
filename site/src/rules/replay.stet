// A flight that's flown again from its presses, releases and jumps back. It goes by the same rules
// as the player's, in a canyon of its own, so nothing that it does can reach another flight.
import json { Json }
import ./canyon { Layout }
import ./flight { Button, Flight, Jump, Stroke }
import ./growth { Build }

// A press or a release, after this many ticks. It doesn't matter to a flight which button it was.
pub type Cue = press(Size) | release(Size)
pub Cue is Json

fn Cue.ticks(self) -> Size {
  match self {
    :press(ticks) | :release(ticks) => ticks
  }
}

pub fn Cue.of(stroke: Stroke) -> Cue {
  if stroke.is_flap() { :press(stroke.ticks) } else { :release(stroke.ticks) }
}

pub type Replay {
  pub readonly flight: Flight,
  cues: List<Cue>,
  jumps: List<Jump>,
  next_cue: Size = 0,
  next_jump: Size = 0,
}

pub fn Replay.new(
  layout: Layout,
  build: Build,
  take cues: List<Cue>,
  take jumps: List<Jump>,
) -> Replay {
  Replay { flight: Flight(layout, build), cues, jumps }
}

// Makes the strokes and jumps that are due, and moves on by one tick.
pub fn Replay.step(edit self) {
  // It stays put once its flight is over.
  claim if old @flight.outcome() is not none { identical(self, old self) }

  if @flight.outcome() is not none { return }
  @make_jumps()
  while @cues.get(@next_cue) is some(cue) and cue.ticks() <= @flight.ticks {
    // The buttons that are down are numbered from 1, and the last one down is the first one up.
    down = @flight.held.size
    _ = match cue {
      :press(_) => @flight.press(Button.pointer(down + 1))
      :release(_) => @flight.release(Button.pointer(down))
    }

    @next_cue += 1
    @make_jumps()
  }

  _ = @flight.step()
}

fn Replay.make_jumps(edit self) {
  while @jumps.get(@next_jump) is some(jump) {
    if jump.ticks > @flight.ticks or jump.strokes > @next_cue { return }
    _ = @flight.go_back()
    @next_jump += 1
  }
}
