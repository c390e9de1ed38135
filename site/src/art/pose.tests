import ../rules/flight { Button }
import ../rules/growth { Build }
import ../rules/stretches { Stretch }

const space = Button.key("Space")

test "a press beats the wings down, and holding on leaves them spread" {
  var flight = Flight(Stretch.first_hop.layout(), Build {})
  expect Pose.of(flight) == standing
  _ = flight.press(space)
  expect Pose.of(flight).beat == -1.0
  for _ in 0..30 { _ = flight.step() }
  expect Pose.of(flight).beat > 0.0 and Pose.of(flight).spread == 1.0
}

test "in a spring, the paws are drawn on the rock" {
  var flight = Flight(Stretch.first_hop.layout(), Build {})
  _ = flight.press(space)
  for _ in 0..8 { _ = flight.step() }
  _ = flight.release(space)
  (body, paws) = (flight.chick.body, Pose.of(flight).paws)
  forward = heading(body.pitch)
  drawn = body.position + forward * paws.x + forward.perpendicular() * paws.y
  expect body.position.y > 465.0 and drawn.y.is_near(430.0, 1e-6)
}
