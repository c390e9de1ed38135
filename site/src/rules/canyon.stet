// One day's stretch of canyon: its rocks, its air, and what lies along it.
import ./body
import ./rock { Rock }
import ./vector { Vector }

pub const thermal_half_width = 120.0
pub const waterfall_half_width = 55.0

// The wind above the rim blows downward, so that no chick can fly over the whole stretch.
pub const rim = 900.0

// The flat face of a rock, which is the top of a pillar or the underside of an overhang.
pub data Ledge { left: F64, right: F64, height: F64 }

// Advice that applies from `x` until the next hint.
pub data Hint { x: F64, text: Text }

// The chick wakes on `nest`, and its parent waits on `goal`. Ledges and hints are in order.
pub data Layout {
  nest: Ledge,
  goal: Ledge,
  ledges: List<Ledge> = [],
  overhangs: List<Ledge> = [],
  thermals: List<F64> = [],
  waterfalls: List<F64> = [],
  feathers: List<Vector> = [],
  hints: List<Hint> = [],
}

pub fn Layout.perches(self) -> List<Ledge> { [@nest] + @ledges + [@goal] }

pub fn Layout.rocks(self) -> List<Rock> {
  @perches().map(ledge => rock.pillar(ledge.left, ledge.right, ledge.height))
    + @overhangs.map(ledge => rock.overhang(ledge.left, ledge.right, ledge.height))
}

// Where a chick stands to set off from this ledge.
pub fn Ledge.takeoff(self) -> Vector {
  Vector { x: max((@left + @right) / 2.0, @right - 150.0), y: @height + body.radius }
}

pub fn Layout.start(self) -> Vector { @nest.takeoff() }
pub fn Layout.finish_line(self) -> F64 { @goal.left + 60.0 }

// How much of the way to the finish line `x` is, from 0 to 1.
pub fn Layout.progress(self, x: F64) -> F64 {
  ((x - @start().x) / (@finish_line() - @start().x)).clamp(0.0, 1.0)
}

// Where a chick that's in the river at `x` climbs out. It's the last ledge whose near edge it
// reached.
pub fn Layout.climb_out_spot(self, x: F64) -> Vector {
  (@ledges.last_where(ledge => ledge.left <= x) else @nest).takeoff()
}

// Each ledge has some width, the finish is ahead of the nest, and rounding can be followed. A test
// checks that every stretch is like this.
pub fn Layout.is_ordinary(self) -> Bool {
  is_span(@start().x, @finish_line()) and @ledges.all(ledge => is_span(ledge.left, ledge.right))
}

fn is_span(left: F64, right: F64) -> Bool { -1e9 <= left and left + 1.0 <= right <= 1e9 }

// Where a chick at `x` goes back to. It's the last ledge whose far edge it has passed.
pub fn Layout.go_back_spot(self, x: F64) -> Vector {
  claim if @is_ordinary() and x.abs() <= 1e9 { @progress(result.x) <= @progress(x) }

  proof progress_starts_at_nest(self, x)
  ledge = @ledges.last_where(it => it.right < x) else return @start()
  proof takeoff_is_on(ledge)
  proof progress_never_falls(self, ledge.takeoff().x, x)
  ledge.takeoff()
}

proof fn takeoff_is_on(ledge: Ledge) {
  claim if is_span(ledge.left, ledge.right) { ledge.left <= ledge.takeoff().x <= ledge.right }
}

proof fn progress_starts_at_nest(layout: Layout, x: F64) {
  claim if layout.is_ordinary() and x.abs() <= 1e9 {
    layout.progress(layout.start().x) <= 0.0 <= layout.progress(x)
  }
}

proof fn progress_never_falls(layout: Layout, near: F64, far: F64) {
  claim if layout.is_ordinary() and -1e9 <= near <= far <= 1e9 {
    layout.progress(near) <= layout.progress(far)
  }
}

pub fn Layout.hint_at(self, x: F64) -> Text { @hints.last_where(hint => hint.x <= x)?.text else "" }

pub fn Layout.is_in_thermal(self, x: F64) -> Bool {
  @thermals.any(middle => (x - middle).abs() < thermal_half_width)
}

pub fn Layout.is_in_waterfall(self, x: F64) -> Bool {
  @waterfalls.any(middle => (x - middle).abs() < waterfall_half_width)
}

// How fast the air is rising. A thermal fades out as it nears the rim.
pub fn Layout.updraft(self, at: Vector) -> F64 {
  if @is_in_thermal(at.x) { 480.0 * ((rim - at.y) / 300.0).clamp(0.0, 1.0) } else { 0.0 }
}

// The downward acceleration from falling water and from the wind above the rim.
pub fn Layout.downforce(self, at: Vector) -> F64 {
  (if @is_in_waterfall(at.x) { 2000.0 } else { 0.0 }) + max(at.y - rim, 0.0) * 14.0
}
