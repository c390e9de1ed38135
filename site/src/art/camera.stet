// Which part of the canyon is on the screen.
import ../rules/vector { Vector }

// This is a little under the top of the lowest ledge.
const lowest_shown = 30.0

// The canvas's size in CSS pixels, and how many of them the readouts hide at its top and its foot.
pub data Screen { width: F64, height: F64, top: F64 = 0.0, foot: F64 = 0.0 }

// The height that's left between the readouts. A tiny window has too little, and they cover some.
fn Screen.clear_height(self) -> F64 { max(@height - @top - @foot, @height / 3.0) }

// The length that a camera's span is fitted to. A tall screen shows more sky, and not less canyon.
pub fn Screen.frame(self) -> F64 { min(@height, @width * 0.85) }

// `focus` is at the middle of the screen, and `span` is how much of the canyon fills the frame.
pub data Camera { focus: Vector, span: F64 }
pub Camera is vector

// Pulls back as the chick climbs, so that it and every ledge below it are between the readouts, and
// leaves room to look ahead.
pub fn Camera.following(chick: Vector, screen: Screen) -> Camera {
  around = Bounds.around(chick)
  wanted = Bounds { ..around, bottom: min(around.bottom, lowest_shown) }
  span_to_fit = (wanted.top - wanted.bottom) * screen.frame() / screen.clear_height()
  span = max(max(680.0, chick.y + 370.0), span_to_fit)
  seen = Vector { x: screen.width, y: screen.height } * (span / screen.frame())
  focus = Vector { x: chick.x + 0.27 * seen.x, y: 0.3 * seen.y + 0.2 * span - 95.0 }
  Camera { focus, span }.moved_to_show(wanted, screen)
}

// Moves no further than it takes to have `wanted` on the screen, and between the readouts.
pub fn Camera.moved_to_show(self, wanted: Bounds, screen: Screen) -> Camera {
  (seen, scale) = (@bounds(screen), @scale(screen))
  (bottom, top) = (seen.bottom + screen.foot / scale, seen.top - screen.top / scale)
  shift = Vector {
    x: min(wanted.left - seen.left, max(wanted.right - seen.right, 0.0)),
    y: min(wanted.bottom - bottom, max(wanted.top - top, 0.0)),
  }

  Camera { focus: @focus + shift, span: @span }
}

// A portrait that leaves room for a card, which is on the right of a wide screen and at the bottom
// of a tall one.
pub fn Camera.close_on(subject: Vector, span: F64, screen: Screen) -> Camera {
  seen = Vector { x: screen.width, y: screen.height } * (span / screen.frame())
  offset = if screen.width > screen.height {
    Vector { x: 0.23 * seen.x, y: 0.12 * seen.y }
  } else {
    Vector { y: -0.24 * seen.y }
  }

  Camera { focus: subject + offset, span }
}

// Pixels for each unit of the canyon.
pub fn Camera.scale(self, screen: Screen) -> F64 { screen.frame() / @span }

pub fn Camera.to_screen(self, point: Vector, screen: Screen) -> Vector {
  offset = (point - @focus) * @scale(screen)
  Vector { x: screen.width / 2.0 + offset.x, y: screen.height / 2.0 - offset.y }
}

// A part of the canyon.
pub data Bounds { left: F64, right: F64, bottom: F64, top: F64 }

// The part that a chick and its gauge take up.
pub fn Bounds.around(chick: Vector) -> Bounds {
  Bounds {
    left: chick.x - 105.0,
    right: chick.x + 65.0,
    bottom: chick.y - 40.0,
    top: chick.y + 90.0,
  }
}

// The part that's in view.
pub fn Camera.bounds(self, screen: Screen) -> Bounds {
  half = Vector { x: screen.width, y: screen.height } / (2.0 * @scale(screen))
  Bounds {
    left: @focus.x - half.x,
    right: @focus.x + half.x,
    bottom: @focus.y - half.y,
    top: @focus.y + half.y,
  }
}

// Whether anything within `margin` of `x` is in view.
pub fn Bounds.is_near(self, x: F64, margin: F64) -> Bool { @left - margin < x < @right + margin }
