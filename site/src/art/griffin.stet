// Draws a griffin that faces along x, with the middle of its body at the origin.
import browser
import math { pi }
import ../rules/growth { Build }
import ../rules/vector { Vector, heading }
import ./pen { Pen, at, disc, line, oval, placed, trace_path }
import ./pose { Pose }

const ink = "#33202b"
const down = "#fffaf0"
const beak = "#ffc531"
const far_beak = "#d8952a"

// The limbs on the far side of the body are in its shadow.
table Side | fur: Str  | quill: Str | covert: Str | shift: Vector {
  near     | "#f2ae4e" | "#2f6fae"  | "#74bdec"   | at(0.0, 0.0)
  far      | "#c47f38" | "#24507f"  | "#4a86b8"   | at(7.0, 0.0)
}

// `head` is the size of the head, which is larger on a chick, and `nod` is its tilt.
pub data Griffin { pose: Pose, build: Build, head: F64, nod: F64, is_awake: Bool, clock: F64 }

pub fn draw_griffin(pen: Pen, griffin: Griffin) {
  draw_wing(pen, griffin, :far)
  draw_hind_leg(pen, griffin, :far)
  draw_foreleg(pen, griffin.pose.talons + Side.far.shift, far_beak)
  draw_tail(pen, griffin)
  oval(pen, at(-9.0, 5.0), 25.0, 11.0 + 3.0 * griffin.build.lion, Side.near.fur)
  outline(pen)
  draw_hind_leg(pen, griffin, :near)
  draw_foreleg(pen, griffin.pose.talons, beak)
  draw_chest(pen, griffin.build.eagle)
  placed(
    pen,
    at(27.0, 23.0),
    griffin.nod,
    at(griffin.head, griffin.head),
    () => draw_head(pen, griffin),
  )
  draw_wing(pen, griffin, :near)
}

// Inks the edge of the shape that was just filled.
fn outline(pen: Pen) {
  pen.line_width = 1.7
  pen.stroke_style = ink
  pen.stroke()
}

fn shape(pen: Pen, color: Str) {
  pen.close_path()
  pen.fill_style = color
  pen.fill()
  outline(pen)
}

fn limb(pen: Pen, joints: [Vector], width: F64, color: Str) {
  line(pen, joints, width + 3.2, ink)
  line(pen, joints, width, color)
}

// A wing is a fan of feathers. Seen from the side, a beat squashes it flat and then flips it over.
fn draw_wing(pen: Pen, griffin: Griffin, side: Side) {
  pose = griffin.pose
  size = griffin.build.eagle.pow(1.1) * (0.62 + 0.38 * pose.spread)
  height = size * max(pose.beat.abs(), 0.2).copysign(pose.beat)
  sweep = (1.0 - pose.spread).powi(2) * 1.35 - (if side == :far { 0.3 } else { 0.0 })
  placed(pen, at(9.0, 13.0) + side.shift, 0.0, at(size, height), () => {
    for i in 0..7 {
      draw_feather(pen, sweep, pose.spread, F64(i) / 6.0, 66.0, side.quill)
    }

    for i in 0..5 {
      draw_feather(pen, sweep, pose.spread, F64(i) / 4.0, 39.0, side.covert)
    }
  })
}

// `place` runs from 0 at the wing's leading edge to 1 beside the body.
fn draw_feather(pen: Pen, sweep: F64, spread: F64, place: F64, longest: F64, color: Str) {
  angle = pi / 2.0 + sweep + place * (0.35 + 0.95 * spread)
  length = longest * (1.0 - 0.42 * place * place)
  oval(pen, heading(angle) * (0.48 * length), 0.52 * length, 6.5, color, tilt: angle)
  pen.line_width = 1.2
  pen.stroke_style = ink
  pen.stroke()
}

fn draw_hind_leg(pen: Pen, griffin: Griffin, side: Side) {
  bulk = griffin.build.lion.pow(0.9)
  hip = at(-20.0, 4.0) + side.shift
  paw = griffin.pose.paws + side.shift
  along = (paw - hip).direction()

  // Whatever length the leg isn't using folds into a zigzag at the knee and the hock.
  slack = max(44.0 - hip.distance_to(paw), 0.0) * 0.3
  knee = hip + (paw - hip) * 0.42 + along.perpendicular() * slack
  hock = hip + (paw - hip) * 0.72 - along.perpendicular() * slack
  limb(pen, [knee, hock, paw], 5.5 * bulk, side.fur)
  oval(
    pen,
    paw + along.perpendicular() * 2.5,
    6.5 * bulk,
    3.8 * bulk,
    side.fur,
    tilt: along.perpendicular().angle(),
  )
  outline(pen)
  thigh = knee - hip
  oval(
    pen,
    hip + thigh * 0.3,
    0.45 * thigh.length() + 7.0 * bulk,
    9.5 * bulk,
    side.fur,
    tilt: thigh.angle(),
  )
  outline(pen)
}

fn draw_foreleg(pen: Pen, foot: Vector, color: Str) {
  shoulder = at(17.0, -2.0)
  toes = [foot + at(7.0, -1.0), foot, foot + at(5.0, 3.0), foot, foot + at(-4.0, -1.0)]
  limb(pen, [shoulder, foot] + toes, 2.6, color)
}

fn draw_tail(pen: Pen, griffin: Griffin) {
  var joints: List<Vector> = [at(-31.0, 8.0)]
  var tip = joints[0], angle = pi + 0.5
  for i in 0..8 {
    angle -= 0.1 + 0.2 * griffin.pose.tail + 0.1 * (griffin.clock * 3.0 - F64(i) * 0.6).sin()
    tip += heading(angle) * (4.6 * griffin.build.lion)
    joints.push(tip)
  }

  limb(pen, joints, 2.8, Side.near.fur)
  oval(
    pen,
    tip + heading(angle) * 3.0,
    7.5 * griffin.build.lion,
    4.6 * griffin.build.lion,
    "#9a4f2b",
    tilt: angle,
  )
  outline(pen)
}

// The chest's feathers end in a ragged ruff, which is where the eagle stops.
fn draw_chest(pen: Pen, strength: F64) {
  size = 0.6 + 0.4 * strength
  placed(pen, at(15.0, 6.0), 0.0, at(size, size), () => {
    pen.begin_path()
    pen.arc(0, 0, 16.5, -0.55 * pi, 0.55 * pi)
    for i in 0..7 {
      pen.line_to(if i % 2 == 0 { -16.0 } else { -9.0 }, 13.0 - F64(i) * 4.4)
    }

    shape(pen, down)
  })
}

fn draw_head(pen: Pen, griffin: Griffin) {
  pen.begin_path()
  pen.arc(0, 0, 13.5, -0.62 * pi, 0.5 * pi)
  for tuft in [
    at(-8.0, 21.0), at(-7.0, 12.5), at(-19.0, 16.0), at(-12.5, 7.0), at(-20.0, 4.0),
    at(-12.5, -1.0), at(-16.0, -8.0),
  ] {
    pen.line_to(tuft.x, tuft.y)
  }

  pen.fill_style = down
  pen.fill()
  outline(pen)
  draw_beak(pen, griffin.pose.gape)
  oval(pen, at(1.0, -5.5), 3.6, 2.2, "#ffc4b8")
  is_blinking = griffin.clock.floor_mod(3.7) < 0.12
  if griffin.is_awake and not is_blinking {
    disc(pen, at(4.0, 2.5), 3.9, ink)
    disc(pen, at(5.2, 4.0), 1.4, "#ffffff")
  } else {
    line(pen, [at(0.5, 2.5), at(2.5, 0.6), at(5.5, 0.6), at(7.5, 2.5)], 1.5, ink)
  }
}

fn draw_beak(pen: Pen, gape: F64) {
  trace_path(pen, [at(10.0, -2.0), at(19.0, -3.5 - 6.0 * gape), at(10.0, -7.0)])
  shape(pen, far_beak)
  pen.begin_path()
  pen.move_to(11.5, 5.0)
  pen.bezier_curve_to(21.0, 6.0, 25.5, 0.0, 22.5, -7.5)
  pen.quadratic_curve_to(19.0, -2.5, 9.5, -3.0)
  shape(pen, beak)
}
