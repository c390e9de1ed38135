import ../rules/records { Records }
import ../rules/rival { line_up }

// This shows 1,000 by 500 of the canyon, at a pixel to the unit.
const screen = Screen { width: 1000.0, height: 500.0 }
const viewpoint = Camera { focus: at(500.0, 250.0), span: 500.0 }

fn ghost_at(x: F64, y: F64) -> Ghost {
  Ghost { name: "Mother", body: Body { position: at(x, y) }, build: Build {} }
}

test "a tag hangs under a ghost that's in sight, and points from the edge to one that isn't" {
  (x, y, middle, arrow) = each<(F64, F64, Vector, Vector?)>(
    (400.0, 200.0, at(400.0, 350.0), none),
    (400.0, 440.0, at(400.0, 110.0), none),
    (3000.0, 200.0, at(952.0, 300.0), some(at(1.0, 0.0))),
    (-10.0, 200.0, at(48.0, 300.0), some(at(-1.0, 0.0))),
    (400.0, 700.0, at(400.0, 78.0), some(at(0.0, -1.0))),
  )
  expect ghost_at(x, y).tag(viewpoint, screen, false) == Tag { middle, arrow }
}

test "a hint pushes a tag down, and nothing brings one nearer the top than usual" {
  (top, has_hint, y) = each((110.0, true, 134.0), (110.0, false, 78.0), (30.0, true, 78.0))
  expect ghost_at(400.0, 700.0).tag(viewpoint, Screen { ..screen, top }, has_hint).middle.y == y
}

test "two tags are both on the screen, and neither covers the other" (
  first: (i16, i16),
  apart: (i8, i8),
) {
  (width, height) = each((568.0, 260.0), (320.0, 450.0), (1280.0, 800.0))
  (x, y) = (F64(first.0), F64(first.1))
  ghosts = [ghost_at(x, y), ghost_at(x + F64(apart.0), y + F64(apart.1))]
  shown = tags(ghosts, viewpoint, Screen { width, height, top: 110.0 }, true)
  for tag in shown {
    expect 34.0 <= tag.middle.x <= width - 34.0 and 120.0 <= tag.middle.y <= height - 72.0
  }

  gap = shown[0].middle - shown[1].middle
  expect gap.x.abs() >= 68.0 or gap.y.abs() >= 20.0
}

test "a ghost's wings and legs show its own strokes, and it holds still once it has arrived" {
  var rival = copy line_up(:first_hop, Records())[0]
  var ghost = Ghost(rival)
  rival.replay.step()
  ghost.follow(rival, 0.0, 1.0)
  expect ghost.pose.beat == -1.0

  // Her first kick is after 60 ticks.
  for _ in 0..60 { rival.replay.step() }
  ghost.follow(rival, 0.0, 1.0)
  expect ghost.pose.beat > 0.0 and ghost.pose.talons.x.is_near(34.0, 1e-9)

  while not rival.has_arrived() { rival.replay.step() }
  ghost.follow(rival, 0.008, 1.0)
  expect ghost.body == rival.replay.flight.chick.body
}
