// The shapes of rocks, and what's near enough to touch them. The outline that's tested here is the
// one that's drawn.
import random
import ./vector { Vector }

// Rocks go on below the river and above the sky, so that nothing can get round them that way.
const riverbed = -220.0
const roof = 2400.0

pub type Rock {
  pub readonly outline: List<Vector>,
  pub readonly left: F64,
  pub readonly right: F64,
}

// The nearest spot on a rock's surface. `normal` points out of the rock there, and `distance` is
// negative from inside it.
pub data Contact { point: Vector, normal: Vector, distance: F64 }

pub fn Rock.new(take outline: List<Vector>) -> Rock {
  var left = F64.infinity(), right = -F64.infinity()
  for corner in outline {
    left = min(left, corner.x)
    right = max(right, corner.x)
  }

  Rock { outline, left, right }
}

// A rock that stands in the river, with a flat top from `left` to `right`.
pub fn pillar(left: F64, right: F64, top: F64) -> Rock {
  near_side = side(Vector { x: left, y: top }, riverbed, spread: -0.07, bevel: 14.0)
  far_side = side(Vector { x: right, y: top }, riverbed, spread: 0.07, bevel: 14.0)
  Rock(near_side.reversed() + far_side)
}

// A rock that hangs from above, with a flat underside from `left` to `right`.
pub fn overhang(left: F64, right: F64, bottom: F64) -> Rock {
  near_side = side(Vector { x: left, y: bottom }, roof, spread: -0.2, bevel: 45.0)
  far_side = side(Vector { x: right, y: bottom }, roof, spread: 0.2, bevel: 45.0)
  Rock(near_side.reversed() + far_side)
}

// A ragged edge from `corner` to the height `end`. It only ever spreads outward, since a notch
// could trap a chick that can't turn round.
fn side(corner: Vector, end: F64, spread: F64, bevel: F64) -> List<Vector> {
  var rng = random.new(corner.x.to_int_clamped())
  toward = (end - corner.y).sign()
  var at = corner + Vector { x: bevel * spread.sign(), y: bevel * toward }
  var edge: List<Vector> = [corner, at]
  while (end - at.y) * toward > 0.0 {
    rise = 25.0 + 55.0 * rng.float()
    at += Vector { x: spread * rise * 3.0 * rng.float().powi(2), y: rise * toward }
    edge.push(at)
  }

  edge
}

// Where something that reaches `reach` from `from` touches this rock, if it does.
pub fn Rock.contact(self, from: Vector, reach: F64) -> Contact? {
  claim if result is some(contact) { contact.distance <= reach }

  // Nothing is touched from further away than that, unless it's from inside the rock.
  claim if result is some(contact) { contact.point.distance_to(from) <= reach or @contains(from) }

  if from.x < @left - reach or from.x > @right + reach { return none }
  point = try @nearest_point(from)
  facing = if @contains(from) { -1.0 } else { 1.0 }
  gap = point.distance_to(from)
  distance = if facing < 0.0 { -gap } else { gap }
  if distance <= reach {
    Contact { point, normal: ((from - point) * facing).direction(), distance }
  } else {
    none
  }
}

// The nearest contact with any of these rocks.
pub fn nearest_contact(rocks: [Rock], from: Vector, reach: F64) -> Contact? {
  claim (result is none) == every rock in rocks { rock.contact(from, reach) is none }
  claim if result is not none {
    any rock in rocks { identical(result, rock.contact(from, reach)) }
  }

  var nearest: Contact? = none
  for rock in rocks {
    contact = rock.contact(from, reach) else continue
    if nearest is some(best) and best.distance <= contact.distance { continue }
    nearest = contact
  }

  nearest
}

fn Rock.nearest_point(self, from: Vector) -> Vector? {
  var previous = try @outline.last()
  var nearest = previous
  for corner in @outline {
    point = nearest_on_edge(previous, corner, from)
    if point.distance_to(from) < nearest.distance_to(from) { nearest = point }
    previous = corner
  }

  nearest
}

fn nearest_on_edge(start: Vector, end: Vector, from: Vector) -> Vector {
  edge = end - start
  start + edge * ((from - start).dot(edge) / edge.dot(edge)).clamp(0.0, 1.0)
}

// A line that leaves a point inside the rock crosses the outline an odd number of times.
fn Rock.contains(self, point: Vector) -> Bool {
  var previous = @outline.last() else return false
  var is_inside = false
  for corner in @outline {
    if (corner.y > point.y) != (previous.y > point.y) {
      share = (point.y - corner.y) / (previous.y - corner.y)
      if point.x < corner.x + share * (previous.x - corner.x) { is_inside = not is_inside }
    }

    previous = corner
  }

  is_inside
}
