const screens: List<Screen> = [
  Screen { width: 1280.0, height: 720.0 },
  Screen { width: 390.0, height: 800.0 },
  Screen { width: 800.0, height: 360.0 },
]

test "the chick, the river and the way ahead are in view at any height, on any screen" {
  screen = each(screens)
  chick = Vector { x: 5000.0, y: each(0.0, 300.0, 700.0, 1100.0) }
  bounds = Camera.following(chick, screen).bounds(screen)
  expect bounds.bottom < -50.0 and bounds.top > chick.y + 150.0
  expect bounds.left < chick.x - 150.0 and bounds.right > chick.x + 600.0
}

test "height runs up the screen" {
  camera = Camera { focus: Vector { x: 100.0, y: 100.0 }, span: 360.0 }
  expect camera.to_screen(Vector { x: 110.0, y: 120.0 }, screens[0])
    == Vector { x: 660.0, y: 320.0 }
}
