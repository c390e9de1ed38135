// Which part of the canyon is on the screen.
import ../rules/vector { Vector }

// The canvas's size in CSS pixels.
pub data Screen { width: F64, height: F64 }

// The length that a camera's span is fitted to. A tall screen shows more sky, and not less canyon.
pub fn Screen.frame(self) -> F64 { min(@height, @width * 0.85) }

// `focus` is at the middle of the screen, and `span` is how much of the canyon fills the frame.
pub data Camera { focus: Vector, span: F64 }
pub Camera is vector

// Keeps the river in view by pulling back as the chick climbs, and leaves room to look ahead.
pub fn Camera.following(chick: Vector, screen: Screen) -> Camera {
  span = max(680.0, chick.y + 370.0)
  seen = Vector { x: screen.width, y: screen.height } * (span / screen.frame())
  Camera { focus: Vector { x: chick.x + 0.27 * seen.x, y: 0.3 * seen.y + 0.2 * span - 95.0 }, span }
}

// A portrait that leaves room for a card, which is on the right of a wide screen and at the bottom
// of a tall one.
pub fn Camera.close_on(subject: Vector, span: F64, screen: Screen) -> Camera {
  seen = Vector { x: screen.width, y: screen.height } * (span / screen.frame())
  offset = if screen.width > screen.height {
    Vector { x: 0.23 * seen.x, y: 0.12 * seen.y }
  } else {
    Vector { y: -0.24 * seen.y }
  }

  Camera { focus: subject + offset, span }
}

// Pixels for each unit of the canyon.
pub fn Camera.scale(self, screen: Screen) -> F64 { screen.frame() / @span }

pub fn Camera.to_screen(self, point: Vector, screen: Screen) -> Vector {
  offset = (point - @focus) * @scale(screen)
  Vector { x: screen.width / 2.0 + offset.x, y: screen.height / 2.0 - offset.y }
}

// The part of the canyon that's in view.
pub data Bounds { left: F64, right: F64, bottom: F64, top: F64 }

pub fn Camera.bounds(self, screen: Screen) -> Bounds {
  half = Vector { x: screen.width, y: screen.height } / (2.0 * @scale(screen))
  Bounds {
    left: @focus.x - half.x,
    right: @focus.x + half.x,
    bottom: @focus.y - half.y,
    top: @focus.y + half.y,
  }
}

// Whether anything within `margin` of `x` is in view.
pub fn Bounds.is_near(self, x: F64, margin: F64) -> Bool { @left - margin < x < @right + margin }
