const layout = Layout {
  nest: Ledge { left: -500.0, right: 150.0, height: 300.0 },
  ledges: [Ledge { left: 400.0, right: 500.0, height: 100.0 }],
  goal: Ledge { left: 940.0, right: 2000.0, height: 200.0 },
  thermals: [300.0],
  waterfalls: [700.0],
  hints: [Hint { x: 100.0, text: "Flap." }, Hint { x: 600.0, text: "Kick." }],
}

expect layout.progress(-20.0) == 0.0
expect layout.progress(250.0) == 0.25
expect layout.progress(1200.0) == 1.0

expect layout.hint_at(99.0) == ""
expect layout.hint_at(599.0) == "Flap."
expect layout.hint_at(600.0) == "Kick."

test "a chick climbs out of the river on the last ledge that it reached, and never on the goal" {
  expect layout.climb_out_spot(390.0) == Vector { x: 0.0, y: 324.0 }
  expect layout.climb_out_spot(400.0) == Vector { x: 450.0, y: 124.0 }
  expect layout.climb_out_spot(550.0) == Vector { x: 450.0, y: 124.0 }
  expect layout.climb_out_spot(950.0) == Vector { x: 450.0, y: 124.0 }
}

test "a chick goes back to a ledge only once it's past the far edge, and never to the goal" {
  for x in [-100.0, 390.0, 450.0, 500.0] { expect layout.go_back_spot(x) == layout.start() }
  for x in [500.1, 990.0] {
    expect layout.go_back_spot(x) == Vector { x: 450.0, y: 124.0 }
  }
}

test "air rises in a thermal, but not beside it or above the rim" {
  expect layout.updraft(Vector { x: 400.0, y: 200.0 }) == 480.0
  expect layout.updraft(Vector { x: 430.0, y: 200.0 }) == 0.0
  expect layout.updraft(Vector { x: 300.0, y: rim }) == 0.0
}

test "only a waterfall and the wind above the rim press down" {
  expect layout.downforce(Vector { x: 700.0, y: 200.0 }) == 2000.0
  expect layout.downforce(Vector { x: 600.0, y: rim + 100.0 }) == 1400.0
  expect layout.downforce(Vector { x: 600.0, y: 200.0 }) == 0.0
}
