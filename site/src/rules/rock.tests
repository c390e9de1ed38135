fn at(x: F64, y: F64) -> Vector { Vector { x, y } }

fn block() -> Rock {
  Rock([at(0.0, 0.0), at(0.0, 100.0), at(200.0, 100.0), at(200.0, 0.0)])
}

test "a contact has the nearest spot, the way out and the distance" {
  expect block().contact(at(50.0, 130.0), 30.0)
    == Contact { point: at(50.0, 100.0), normal: at(0.0, 1.0), distance: 30.0 }
  expect block().contact(at(-20.0, 50.0), 30.0)
    == Contact { point: at(0.0, 50.0), normal: at(-1.0, 0.0), distance: 20.0 }
  expect block().contact(at(50.0, 90.0), 0.0)
    == Contact { point: at(50.0, 100.0), normal: at(0.0, 1.0), distance: -10.0 }
}

test "reach is measured in a circle, even past a corner" {
  expect block().contact(at(50.0, 130.1), 30.0) is none
  expect block().contact(at(230.0, 140.0), 49.0) is none
  expect block().contact(at(230.0, 140.0), 50.0)?.point == at(200.0, 100.0)
}

test "a rock is touched from any side at full reach, and not from a little further" {
  from = each(at(-30.0, 50.0), at(230.0, 50.0), at(100.0, 130.0), at(100.0, -30.0))
  expect block().contact(from, 30.0)?.distance == 30.0
  expect block().contact(from, 29.9) is none
}

test "the nearer of two rocks is the one that's touched" {
  rocks = [pillar(0.0, 100.0, 200.0), overhang(0.0, 100.0, 260.0)]
  expect nearest_contact(rocks, at(50.0, 220.0), 60.0)?.point == at(50.0, 200.0)
  expect nearest_contact(rocks, at(50.0, 240.0), 60.0)?.point == at(50.0, 260.0)
  expect nearest_contact(rocks, at(50.0, 230.0), 20.0) is none
}

// Walks round the outline a unit at a time.
fn slow_distance(rock: Rock, from: Vector) -> F64 {
  var least = F64.infinity()
  for i, start in rock.outline {
    end = rock.outline[(i + 1) % rock.outline.size]
    steps = start.distance_to(end).ceil().to_int_clamped(1, 10_000)
    for step in 0..=steps {
      least = min(least, from.distance_to(start + (end - start) * (F64(step) / F64(steps))))
    }
  }

  least
}

test "a ragged rock is as far away as a walk round it finds" (left: u8, x: u8, y: u8) {
  rock = pillar(F64(left), F64(left) + 120.0, 150.0)
  from = at(F64(x) * 2.0 - 60.0, F64(y))
  walked = slow_distance(rock, from)
  match rock.contact(from, 60.0) {
    some(contact) => expect contact.distance.abs().is_near(walked, 0.51)
    none => expect walked > 60.0
  }
}

// Adds up the angles through which the outline turns around a point. From inside that's a full
// circle, and from outside it's nothing.
fn slow_is_inside(rock: Rock, from: Vector) -> Bool {
  var turned = 0.0
  for i, corner in rock.outline {
    (start, end) = (corner - from, rock.outline[(i + 1) % rock.outline.size] - from)
    turned += start.perpendicular().dot(end).atan2(start.dot(end))
  }

  turned.abs() > 3.0
}

test "open air is never taken for rock, anywhere around a pillar or an overhang" (
  left: u8,
  is_overhang: Bool,
  x: u8,
  y: u8,
) {
  rock = if is_overhang {
    overhang(F64(left), F64(left) + 200.0, 400.0)
  } else {
    pillar(F64(left), F64(left) + 200.0, 400.0)
  }

  from = at(F64(x) * 4.0 - 300.3, F64(y) * 4.0 + 0.3)
  walked = slow_distance(rock, from)
  distance = if slow_is_inside(rock, from) { -walked } else { walked }
  match rock.contact(from, 112.0) {
    some(contact) => {
      expect contact.distance.is_near(distance, 0.51)
      expect (contact.point + contact.normal * contact.distance).distance_to(from) < 1e-6
    }
    none => expect distance > 112.0
  }
}

// A slip in counting crossings tends to show only when the line goes exactly through a corner.
test "a point that's level with a corner is on the right side of the rock" {
  rock = each(pillar(0.0, 200.0, 400.0), overhang(0.0, 200.0, 400.0))
  for corner in rock.outline {
    for gap in [-90.0, -5.0, 5.0, 90.0] {
      from = at(corner.x + gap, corner.y)
      contact = rock.contact(from, 100.0) else panic("a corner is within reach")

      // A point on the flat face is neither inside nor out.
      expect contact.distance.abs() < 1e-6 or (contact.distance < 0.0) == slow_is_inside(rock, from)
    }
  }
}
