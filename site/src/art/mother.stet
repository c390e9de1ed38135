// The chick's mother, who waits at the end of each stretch and faces back along it.
import browser
import ../rules/body { radius }
import ../rules/growth { Build }
import ../rules/vector { Vector }
import ./griffin { Griffin, draw_griffin }
import ./pen { Pen, at, placed }
import ./pose { Pose, standing }

const size = 2.3

// She calls and waves her wings until the chick is in its bed, and then bends her head to it.
pub fn draw_mother(pen: Pen, bed: Vector, chick: Vector, is_awake: Bool, clock: F64) {
  calling = min(bed.distance_to(chick) / 200.0, 1.0)
  wave = 0.8 + 0.2 * (clock * 4.0).sin()
  mother = Griffin {
    pose: Pose { ..standing, spread: calling * wave, gape: 0.6 * calling },
    build: Build { eagle: 1.35, lion: 1.15 },
    head: 0.85,
    nod: 0.55 * calling - 0.45,
    is_awake,
    clock: clock * 0.7 + 1.0,
  }

  place = bed + at(140.0, (size - 1.0) * radius)
  placed(pen, place, 0.0, at(-size, size), () => draw_griffin(pen, mother))
}
