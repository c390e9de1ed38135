const screens: List<Screen> = [
  Screen { width: 1280.0, height: 720.0 },
  Screen { width: 390.0, height: 800.0 },
  Screen { width: 800.0, height: 360.0 },
]

test "the chick, the river and the way ahead are in view at any height, on any screen" {
  screen = each(screens)
  chick = Vector { x: 5000.0, y: each(0.0, 300.0, 700.0, 1100.0) }
  bounds = Camera.following(chick, screen).bounds(screen)
  expect bounds.bottom < -50.0 and bounds.top > chick.y + 150.0
  expect bounds.left < chick.x - 150.0 and bounds.right > chick.x + 600.0
}

// Whether a point is on the screen and between the readouts, give or take rounding.
fn shows(camera: Camera, point: Vector, screen: Screen) -> Bool {
  place = camera.to_screen(point, screen)
  -1e-6 <= place.x <= screen.width + 1e-6
    and screen.top - 1e-6 <= place.y <= screen.height - screen.foot + 1e-6
}

test "between any readouts, it shows the chick and the lowest ledge, and the chick wherever it lags" (
  size: (u8, u8),
  readouts: (u8, u8),
  height: u8,
  lag: (i16, i16),
) {
  (top, foot) = (F64(readouts.0), F64(readouts.1))
  room = max(150.0, (top + foot) / 2.0) + 4.0 * F64(size.1)
  screen = Screen { width: 320.0 + 8.0 * F64(size.0), height: top + room + foot, top, foot }
  chick = Vector { x: 5000.0, y: 6.0 * F64(height) - 40.0 }
  camera = Camera.following(chick, screen)
  expect shows(camera, Vector { x: 5600.0, y: 60.0 }, screen)

  lagging = Camera { ..camera, focus: camera.focus + Vector { x: F64(lag.0), y: F64(lag.1) } }
  for corner in [Vector { x: -102.0, y: 80.0 }, Vector { x: 60.0, y: -30.0 }] {
    expect shows(camera, chick + corner, screen)
    expect shows(lagging.moved_to_show(Bounds.around(chick), screen), chick + corner, screen)
  }
}

test "height runs up the screen" {
  camera = Camera { focus: Vector { x: 100.0, y: 100.0 }, span: 360.0 }
  expect camera.to_screen(Vector { x: 110.0, y: 120.0 }, screens[0])
    == Vector { x: 660.0, y: 320.0 }
}
