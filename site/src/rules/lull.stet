// The wait, after a race, for the player's beat to stop. A long hold is part of a beat, so only the
// time with no button down counts.
import ./flight { Button }

const lull_seconds = 1.0

pub type Lull { down: Set<Button>, seconds: F64 = 0.0 }

pub fn Lull.new(take down: Set<Button>) -> Lull { Lull { down } }

pub fn Lull.press(edit self, button: Button) {
  @down.add(button)
  @seconds = 0.0
}

pub fn Lull.release(edit self, button: Button) { @down.swap_remove(button) }

// Returns whether the beat has stopped.
pub fn Lull.pass(edit self, seconds: F64) -> Bool {
  if @down.is_empty() { @seconds += seconds }
  @seconds >= lull_seconds
}

test "a lull is a whole second since the last button came up" {
  (space, finger) = (Button.key("Space"), Button.pointer(1))
  var lull = Lull(Set.of([space]))
  expect not lull.pass(5.0)
  lull.press(finger)
  lull.release(space)
  expect not lull.pass(5.0)
  lull.release(finger)
  expect not lull.pass(0.75)
  lull.press(space)
  lull.release(space)
  expect not lull.pass(0.75) and lull.pass(0.25)
}
