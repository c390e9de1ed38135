// The nest that the chick sleeps in, and the signs that it's asleep.
import browser
import ../rules/vector { Vector }
import ./color { rgb }
import ./noise { scatter }
import ./pen { Pen, at, line }

const twig_colors: List<Text> = ["#5b3826", "#8a5a34", "#b9854a"]

// `ground` is under the middle of the nest.
pub fn draw_nest(pen: Pen, ground: Vector) {
  for n in 0..90 {
    across = 2.0 * scatter(n, 60) - 1.0
    rim = across * across
    middle = ground + at(50.0 * across, 2.0 + (9.0 + 11.0 * rim) * scatter(n, 61))
    half = at(9.0, 4.0 * across * rim + 6.0 * scatter(n, 62) - 3.0)
    line(pen, [middle - half, middle + half], 2.4, twig_colors[n / 30])
  }
}

pub fn draw_snores(pen: Pen, head: Vector, clock: F64) {
  for n in 0..3 {
    age = (0.25 * clock + F64(n) / 3.0).floor_mod(1.0)
    middle = head + at(-30.0 * age + 6.0 * (7.0 * age).sin(), 80.0 * age)
    zigzag = [at(-1.0, 1.0), at(1.0, 1.0), at(-1.0, -1.0), at(1.0, -1.0)]
    color = rgb(0xfff6dc).css(opacity: 4.0 * age * (1.0 - age))
    line(pen, zigzag.map(corner => middle + corner * (2.5 + 4.0 * age)), 1.8, color)
  }
}
