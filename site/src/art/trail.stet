// The line that the chick has flown. It's blue where the wings were spread and gold where they
// weren't, so a rhythm shows up as a pattern.
import browser
import ../rules/vector { Vector }
import ./color { rgb }
import ./pen { Pen, line }

const shortest_step = 12.0
const visible_steps = 32

// Only a very fast chick in a slow frame makes a longer step. It's left as a gap. This isn't
// what hides a jump back to a ledge, which can be shorter, and goes by `skip_to`.
const longest_step = 160.0

pub data Step { from: Vector, to: Vector, is_spread: Bool }

pub type Trail { pub readonly steps: List<Step>, end: Vector }

pub fn Trail.new(start: Vector) -> Trail { Trail { steps: [], end: start } }

pub fn Trail.extend(edit self, to: Vector, is_spread: Bool) {
  length = @end.distance_to(to)
  if length < shortest_step { return }
  if length <= longest_step { @steps.push(Step { from: @end, to, is_spread }) }
  @end = to
}

// Goes on from `place`, with no line to it, however near it is.
pub fn Trail.skip_to(edit self, place: Vector) { @end = place }

pub fn Trail.draw(self, pen: Pen) {
  pen.line_cap = :butt
  for age, step in @steps[max(@steps.size - visible_steps, 0)..].reversed() {
    freshness = 1.0 - F64(age) / F64(visible_steps)
    color = rgb(if step.is_spread { 0xd6f0ff } else { 0xffb52e })
    line(pen, [step.from, step.to], 1.5 + 6.0 * freshness, color.css(opacity: 0.85 * freshness))
  }

  pen.line_cap = :round
}

test "a trail leaves out small shuffles, and any step that's too long" {
  var trail = Trail(Vector {})
  for x in [5.0, 20.0, -500.0, -480.0] { trail.extend(Vector { x }, x < 0.0) }
  expect trail.steps.map(step => (step.from.x, step.to.x, step.is_spread))
    == [(0.0, 20.0, false), (-500.0, -480.0, true)]
}

test "a trail has no line for a jump, even one that's short enough for a step" {
  var trail = Trail(Vector {})
  trail.skip_to(Vector { x: -50.0 })
  trail.extend(Vector { x: -30.0 }, true)
  expect trail.steps.map(step => (step.from.x, step.to.x)) == [(-50.0, -30.0)]
}
