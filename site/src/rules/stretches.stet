// The seven stretches of canyon between the nest and the eyrie. A hatchling's bound is about 600
// long, a glide sinks about 1 in 3, and a full breath climbs about 500.
import json { Json }
import ./canyon { Hint, Layout, Ledge }
import ./flight { ticks_per_second }
import ./vector { Vector }

// `par` is how many seconds the mother takes, which is a time to beat.
pub table Stretch | par: Int | title: Str          | blurb: Str {
  first_hop       | 23       | "The First Hop"     | "Your mother has flown on ahead. She seems to think that you'll follow."
  stones          | 25       | "Stepping Stones"   | "The river runs low here. Your back half has been looking forward to it."
  long_water      | 36       | "The Long Water"    | "There's hardly a rock in sight, but warm air rises off the pools."
  stair           | 28       | "The Giant's Stair" | "Every step is taller than you are. Beat up to it, or scramble."
  teeth           | 28       | "The Teeth"         | "The roof comes down low. A rock is a rock, even upside down."
  veils           | 29       | "Veil Falls"        | "Falling water is heavy. Come at it high, or come at it fast."
  eyrie           | 34       | "The Eyrie"         | "Home is at the top of the last cliff. This will take both of you."
}

pub Stretch is Json

pub const feathers_in_canyon = Stretch.all.sum(stretch => stretch.layout().feathers.size)

pub fn Stretch.par_ticks(self) -> Int { @par * ticks_per_second }

// Only a time under the mother's beats it.
pub fn Stretch.is_beaten_in(self, ticks: Int) -> Bool { ticks < @par_ticks() }

pub fn Stretch.layout(self) -> Layout {
  match self {
    :first_hop => first_hop()
    :stones => stones()
    :long_water => long_water()
    :stair => stair()
    :teeth => teeth()
    :veils => veils()
    :eyrie => eyrie()
  }
}

fn first_hop() -> Layout {
  Layout {
    nest: nest(430),
    ledges: [
      ledge(900, 4200, 130), ledge(4400, 4700, 110), ledge(4900, 5200, 110), ledge(5400, 6250, 120),
      ledge(6500, 7000, 400),
    ],
    goal: goal(8000, 190),
    feathers: feather_row((300, 530), (900, 400), 4)
      + feather_row((2200, 220), (3900, 220), 4)
      + feather_row((4800, 200), (5300, 200), 2)
      + feather_row((6220, 300), (6480, 520), 3)
      + feather_row((7300, 480), (7800, 360), 3),
    hints: [
      hint(-500, "Hold, and then let go to spring off the ledge."),
      hint(170, "Press and hold to spread your wings and glide."),
      hint(1000, "When the rock lights up under your paws, let go to spring."),
      hint(2600, "Press again at once, and let go at each landing. That's bounding!"),
      hint(5200, "A cliff! Tap a steady beat to climb."),
      hint(6600, "Your mother is just ahead. Spring off the edge, and glide!"),
    ],
  }
}

fn stones() -> Layout {
  Layout {
    nest: nest(260),
    ledges: [
      ledge(600, 900, 130), ledge(1130, 1400, 110), ledge(1640, 1900, 90), ledge(2160, 2400, 90),
      ledge(2660, 2900, 120), ledge(3150, 3750, 150), ledge(4250, 4500, 80), ledge(4780, 5000, 70),
      ledge(5300, 5500, 80), ledge(5800, 6000, 110), ledge(6280, 6800, 170), ledge(7400, 7600, 90),
      ledge(7900, 8080, 70), ledge(8400, 8580, 70), ledge(8900, 9080, 90),
    ],
    goal: goal(9450, 120),
    feathers: feather_row((1020, 220), (2530, 190), 4)
      + feather_row((3800, 320), (4200, 260), 3)
      + feather_row((4640, 170), (6140, 220), 4)
      + feather_row((6900, 380), (7300, 300), 3)
      + feather_row((7750, 180), (9260, 190), 4),
    hints: [
      hint(-500, "Holding coils your legs. Let go on each stone."),
      hint(3100, "For a longer leap, wait a blink after the spring, and then press."),
      hint(4500, ""),
    ],
  }
}

fn long_water() -> Layout {
  Layout {
    nest: nest(520),
    ledges: [ledge(2700, 3100, 90), ledge(5500, 5900, 330), ledge(8300, 8600, 80)],
    goal: goal(10_500, 300),
    thermals: [1500.0, 4000.0, 5100.0, 7400.0, 9700.0],
    feathers: feather_row((500, 640), (1100, 450), 3)
      + feather_row((1850, 640), (2450, 450), 3)
      + feather_row((4300, 430), (4800, 280), 3)
      + feather_row((6200, 480), (6900, 270), 3)
      + feather_row((7750, 480), (8650, 200), 4)
      + feather_row((9950, 440), (10_300, 400), 2),
    hints: [
      hint(-500, "Keep your wings spread in the rising air, and it will carry you up."),
      hint(3100, "To stretch a glide, let go for a blink and press again."),
      hint(5500, ""),
    ],
  }
}

fn stair() -> Layout {
  Layout {
    nest: nest(90),
    ledges: [
      ledge(550, 1000, 220), ledge(1150, 1600, 400), ledge(1750, 2250, 620), ledge(3300, 3800, 120),
      ledge(4000, 4400, 350), ledge(4550, 5050, 700), ledge(5500, 5750, 520),
      ledge(6050, 6300, 350), ledge(6600, 7100, 180), ledge(7300, 7700, 400),
    ],
    goal: goal(7900, 640),
    feathers: feather_row((480, 290), (1680, 690), 3)
      + feather_row((2550, 640), (3250, 470), 4)
      + feather_row((3930, 420), (4490, 760), 2)
      + feather_row((5300, 730), (6450, 420), 4)
      + feather_row((7230, 460), (7830, 700), 2),
    hints: [
      hint(-500, "Kicking at a wall scrambles up it. Landing gets your puff back."),
      hint(2300, ""),
    ],
  }
}

fn teeth() -> Layout {
  Layout {
    nest: nest(300),
    ledges: [
      ledge(750, 1750, 90), ledge(2150, 2450, 260), ledge(2900, 3300, 70), ledge(3550, 3850, 70),
      ledge(4100, 4400, 70), ledge(4900, 5300, 330), ledge(5900, 6150, 60), ledge(7000, 7500, 100),
      ledge(7950, 8200, 300), ledge(8700, 9200, 80),
    ],
    overhangs: [
      ledge(1200, 1450, 330), ledge(3100, 4200, 300), ledge(5850, 6800, 360),
      ledge(7400, 7520, 340), ledge(8750, 8950, 310),
    ],
    goal: goal(9650, 200),
    feathers: feather_row((1100, 190), (1550, 190), 3)
      + feather_row((2300, 370), (2300, 370), 1)
      + feather_row((3200, 170), (4200, 170), 4)
      + feather_row((5950, 270), (6700, 250), 4)
      + feather_row((7460, 210), (8070, 400), 2)
      + feather_row((8850, 180), (9400, 260), 2),
    hints: [
      hint(-500, "To drop quickly, let go and leave your wings folded."),
      hint(1800, ""),
      hint(4900, "Your paws can spring off the roof too."),
      hint(6900, ""),
    ],
  }
}

fn veils() -> Layout {
  Layout {
    nest: nest(480),
    ledges: [
      ledge(1100, 1700, 140), ledge(1950, 2250, 130), ledge(2850, 3400, 110),
      ledge(4700, 5100, 380), ledge(6350, 6900, 120), ledge(7150, 7450, 120),
      ledge(8100, 8450, 100), ledge(9500, 9900, 200),
    ],
    overhangs: [ledge(6700, 7100, 400)],
    goal: goal(10_700, 160),
    thermals: [3750.0, 5450.0, 8800.0],
    waterfalls: [750.0, 2500.0, 4200.0, 5850.0, 6100.0, 7750.0, 9200.0, 10_250.0],
    feathers: feather_row((450, 630), (1050, 470), 3)
      + feather_row((1830, 240), (2700, 240), 3)
      + feather_row((3950, 560), (4450, 460), 3)
      + feather_row((5650, 680), (6250, 380), 3)
      + feather_row((7020, 220), (7950, 220), 3)
      + feather_row((9000, 480), (10_450, 300), 3),
  }
}

fn eyrie() -> Layout {
  Layout {
    nest: nest(560),
    ledges: [
      ledge(1300, 1600, 170), ledge(1850, 2100, 130), ledge(2370, 2600, 100),
      ledge(2880, 3300, 100), ledge(4300, 4700, 480), ledge(5700, 5950, 90), ledge(6230, 6450, 80),
      ledge(6750, 7200, 110), ledge(9300, 9650, 150), ledge(9950, 10_300, 330),
      ledge(10_600, 10_950, 520),
    ],
    overhangs: [ledge(2250, 2800, 360), ledge(5850, 6600, 340), ledge(8300, 8500, 460)],
    goal: goal(11_500, 740),
    thermals: [3700.0, 7600.0, 8950.0, 11_230.0],
    waterfalls: [900.0, 5150.0, 8000.0],
    feathers: feather_row((450, 570), (1150, 330), 3)
      + feather_row((1720, 250), (2740, 200), 3)
      + feather_row((3900, 480), (4200, 580), 2)
      + feather_row((4950, 540), (5500, 280), 3)
      + feather_row((6090, 180), (6600, 190), 2)
      + feather_row((8200, 330), (8700, 260), 3)
      + feather_row((9850, 390), (11_400, 790), 4),
  }
}

fn ledge(left: Int, right: Int, height: Int) -> Ledge {
  Ledge { left: F64(left), right: F64(right), height: F64(height) }
}

// The first and last ledges run on past the edge of the screen.
fn nest(height: Int) -> Ledge { ledge(-2500, 150, height) }
fn goal(left: Int, height: Int) -> Ledge { ledge(left, left + 3000, height) }

fn hint(x: Int, text: Str) -> Hint { Hint { x: F64(x), text } }

// Feathers that are evenly spaced along a line.
fn feather_row(from: (Int, Int), to: (Int, Int), count: Size) -> List<Vector> {
  start = Vector { x: F64(from.0), y: F64(from.1) }
  end = Vector { x: F64(to.0), y: F64(to.1) }
  List.filled_by(count, i => start + (end - start) * (F64(i) / F64(max(count - 1, 1))))
}
