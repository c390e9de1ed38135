// Short-lived specks of down, dust, spray and glitter.
import browser
import math { pi }
import random
import ../rules/vector { Vector, heading }
import ./color { rgb }
import ./pen { Pen, disc }

// A burst flies off within `spread` radians of `aim`.
pub table Burst | color: Int | count: Int | aim: F64 | spread: F64 | speed: F64 | gravity: F64
    | size: F64 {
  downwash | 0xffffff | 6  | -0.6 * pi | 0.6 | 260.0 | -150.0 | 6.0
  dust     | 0xffe0b0 | 12 | 0.8 * pi  | 0.7 | 240.0 | 200.0  | 10.0
  spray    | 0xe6fbff | 30 | 0.5 * pi  | 0.6 | 480.0 | 1100.0 | 7.0
  glitter  | 0xfff3a8 | 14 | 0.0       | pi  | 260.0 | 60.0   | 5.0
}

const lifetime = 0.6

data Speck { burst: Burst, position: Vector, velocity: Vector, age: F64 }

pub type Specks { all: List<Speck>, rng: random.Rng }

pub fn Specks.new() -> Specks { Specks { all: [], rng: random.new(1) } }

pub fn Specks.add(edit self, burst: Burst, position: Vector) {
  for _ in 0..burst.count {
    angle = burst.aim + burst.spread * (2.0 * @rng.float() - 1.0)
    velocity = heading(angle) * (burst.speed * (0.3 + 0.7 * @rng.float()))
    @all.push(Speck { burst, position, velocity, age: 0.2 * @rng.float() })
  }
}

pub fn Specks.advance(edit self, seconds: F64) {
  for edit speck in @all {
    speck.age += seconds
    speck.velocity.y -= speck.burst.gravity * seconds
    speck.position += speck.velocity * seconds
  }

  @all.retain(speck => speck.age < lifetime)
}

pub fn Specks.draw(self, pen: Pen) {
  for speck in @all {
    left = 1.0 - speck.age / lifetime
    disc(
      pen,
      speck.position,
      speck.burst.size * left.sqrt(),
      rgb(speck.burst.color).css(opacity: left),
    )
  }
}

test "specks don't pile up" {
  var specks = Specks()
  specks.add(:spray, Vector {})
  specks.advance(0.1)
  expect specks.all.size == 30
  specks.advance(0.5)
  expect specks.all.is_empty()
}
