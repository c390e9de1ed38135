// One day's flight. Every press and release goes through here, and is written in the flight's log.
import json { Json }
import ./body { Body, work_between }
import ./canyon { Layout }
import ./chick { Chick, flapped, kicked }
import ./growth { Build, Halves }
import ./rock { Contact, Rock }
import ./vector { Vector }

pub const ticks_per_second = 120
pub const daylight_seconds = 75
pub const tick = 1.0 / F64(ticks_per_second)

const ticks_to_climb_out = 84
const feather_range = 62.0

// Anything that can be held down. Several can be down at once, and each has its own flap and kick.
pub type Button = key(Text) | pointer(Int)

// A kick is a `swing` in midair, and a `spring` from the spot of rock that the paws touched.
pub type Move = flap | swing | spring(Vector)

pub data Stroke { move: Move, millijoules: Size, ticks: Size, position: Vector }

pub fn Stroke.seconds(self) -> F64 { F64(@ticks) * tick }
pub fn Stroke.is_flap(self) -> Bool { @move is :flap }
pub fn Stroke.is_kick(self) -> Bool { @move is :swing | :spring(_) }

// When the chick went back. It can share a tick with strokes, so it counts those that came first.
pub data Jump { ticks: Size, strokes: Size }
pub Jump is Json

pub type Outcome = arrived | benighted
pub type Happening = caught_feather(Vector) | splashed | climbed_out

pub type Flight {
  pub readonly layout: Layout,
  pub readonly rocks: List<Rock>,
  pub readonly chick: Chick,
  pub readonly feathers_left: List<Vector>,
  pub readonly held: Set<Button> = Set(),
  pub readonly strokes: List<Stroke> = [],
  pub readonly jumps: List<Jump> = [],
  pub readonly ticks: Size = 0,
  pub readonly dunkings: Size = 0,
  ticks_in_water: Size = 0,
}
  // Every flap has had its one kick, apart from those whose buttons are still down.
  claim @strokes.count(s => s.is_flap()) == @strokes.count(s => s.is_kick()) + @held.size

  // Nothing gives back daylight, or puts back a feather that has been caught.
  claim every method {
    @ticks >= old @ticks
      and identical(@layout, old @layout)
      and every place: Vector { feathers_at(self, place) <= feathers_at(old self, place) }
  }

spec fn feathers_at(flight: Flight, place: Vector) -> Int {
  flight.feathers_left.count(feather => identical(feather, place))
}

pub fn Flight.new(layout: Layout, build: Build) -> Flight {
  claim result.strokes.is_empty() and identical(result.chick.build, build)

  chick = Chick { body: Body { position: layout.start() }, build, is_standing: true }
  Flight { layout, rocks: layout.rocks(), chick, feathers_left: layout.feathers }
}

// Flaps once. A button that's already down isn't being pressed, so a key's repeats do nothing.
pub fn Flight.press(edit self, button: Button) -> Stroke? {
  claim every other: Button {
    @held.has(other) == (other == button or old @held.has(other))
  }

  claim (result is none) == old @held.has(button)
  claim if result is none { identical(self, old self) }
  claim if result is not none { identical(@chick, flapped(old @chick)) }
  claim changes_only_by_stroke(old self, self)
  claim if result is some(stroke) {
    stroke.is_flap()
      and stroke.millijoules == work_between(old @chick.body, @chick.body)
      and identical(@strokes, old @strokes + [stroke])
  }

  if @held.has(button) { return none }
  before = @chick.body
  @chick.flap()
  stroke = measure_stroke(:flap, before, @chick.body, @ticks)
  @held.add(button)
  @strokes.push(stroke)
  stroke
}

// Kicks once. A button that isn't down can't be released.
pub fn Flight.release(edit self, button: Button) -> Stroke? {
  spec paws_touch = any rock in old @rocks {
    rock.contact(old @chick.body.rump(), old @chick.reach()) is not none
  }

  claim every other: Button {
    @held.has(other) == (other != button and old @held.has(other))
  }

  claim (result is none) == not old @held.has(button)
  claim if result is none { identical(self, old self) }
  claim if result is not none { identical(@chick, kicked(old @chick, old @rocks)) }
  claim changes_only_by_stroke(old self, self)
  claim if result is some(stroke) {
    stroke.is_kick()
      and (stroke.move is :spring(_)) == paws_touch
      and stroke.millijoules == work_between(old @chick.body, @chick.body)
      and identical(@strokes, old @strokes + [stroke])
  }

  // It springs from the very spot that was lit, and never when nothing was.
  claim if result is some(stroke) {
    identical(stroke.move, if old @foothold() is some(lit) { :spring(lit.point) } else { :swing })
  }

  claim paws_touch or identical(@chick.body.velocity, old @chick.body.velocity)

  if not @held.has(button) { return none }
  before = @chick.body
  move: Move = if @chick.kick(@rocks) is some(contact) { :spring(contact.point) } else { :swing }
  stroke = measure_stroke(move, before, @chick.body, @ticks)
  @held.swap_remove(button)
  @strokes.push(stroke)
  stroke
}

// Puts the chick on the last ledge that it has passed. Returns false if it's in the river.
pub fn Flight.go_back(edit self) -> Bool {
  spec from = old @chick.body.position.x
  claim result == not old @is_swimming()
  claim if not result { identical(self, old self) }
  claim if result {
    identical(@chick.body, Body { position: @layout.go_back_spot(from) })
      and @chick.puff == 1.0
      and @jumps == old @jumps + [Jump { ticks: @ticks, strokes: @strokes.size }]
  }

  // The clock, feathers, strokes, splashes, held buttons and strength all stay as they were.
  claim identical(self, Flight { ..old self, chick: @chick, jumps: @jumps })
  claim identical(@chick.build, old @chick.build)

  // It never raises the progress bar.
  claim if @layout.is_ordinary() and from.abs() <= 1e9 {
    @layout.progress(@chick.body.position.x) <= @layout.progress(from)
  }

  if @is_swimming() { return false }
  @chick.body = Body { position: @layout.go_back_spot(@chick.body.position.x) }
  @chick.puff = 1.0
  @chick.is_standing = true
  @jumps.push(Jump { ticks: @ticks, strokes: @strokes.size })
  true
}

// Where a release would spring from now, which is the spot to light up.
pub fn Flight.foothold(self) -> Contact? {
  claim if @held.is_empty() { result is none }
  claim if result is not none {
    any rock in @rocks {
      identical(result, rock.contact(@chick.body.rump(), @chick.reach()))
    }
  }

  if @is_spread() { @chick.foothold(@rocks) } else { none }
}

// A stroke takes no time, and changes only the chick's motion: not where it is, or how strong.
spec fn changes_only_by_stroke(before: Flight, after: Flight) -> Bool {
  after.ticks == before.ticks
    and identical(after.rocks, before.rocks)
    and identical(after.chick.build, before.chick.build)
    and identical(after.chick.body.position, before.chick.body.position)
}

fn measure_stroke(move: Move, before: Body, after: Body, ticks: Size) -> Stroke {
  Stroke { move, millijoules: work_between(before, after), ticks, position: after.position }
}

// The joules that each half has put in so far. Only the totals are rounded, since a day can have
// hundreds of strokes that each do less than half a joule.
pub fn Flight.work(self) -> Halves {
  spec flapping = @strokes.sum(s => if s.move is :flap { s.millijoules } else { 0 })
  spec kicking = @strokes.sum(s => if s.move is :flap { 0 } else { s.millijoules })
  claim (1000 * result.eagle - flapping).abs() <= 500
  claim (1000 * result.lion - kicking).abs() <= 500

  var total = Halves {}
  for stroke in @strokes {
    if stroke.is_flap() {
      total.eagle += stroke.millijoules
    } else {
      total.lion += stroke.millijoules
    }
  }

  Halves { eagle: (total.eagle + 500) / 1000, lion: (total.lion + 500) / 1000 }
}

pub fn Flight.seconds(self) -> F64 { F64(@ticks) * tick }
pub fn Flight.is_spread(self) -> Bool { not @held.is_empty() }
pub fn Flight.is_swimming(self) -> Bool { @ticks_in_water > 0 }
pub fn Flight.feathers_caught(self) -> Size { @layout.feathers.size - @feathers_left.size }

pub fn Flight.outcome(self) -> Outcome? {
  if @chick.body.position.x >= @layout.finish_line() { return :arrived }
  if @ticks >= daylight_seconds * ticks_per_second { :benighted } else { none }
}

// Moves on by one tick, and returns what happened in it.
pub fn Flight.step(edit self) -> List<Happening> {
  // Time alone never flaps, kicks or lets go of a button, and nothing grows by day.
  claim Chick.flap never called and Chick.kick never called
  claim identical(@strokes, old @strokes) and identical(@held, old @held)
  claim identical(@chick.build, old @chick.build)

  @ticks += 1
  position = @chick.body.position
  updraft = @layout.updraft(position)
  @chick.body.velocity.y -= @layout.downforce(position) * tick
  @chick.advance(tick, @is_spread(), updraft, @rocks)
  if updraft > 0.0 { @chick.rest(0.6 * tick) }
  @catch_feathers() + @swim()
}

fn Flight.catch_feathers(edit self) -> List<Happening> {
  // A feather that's caught was still there, and is taken away.
  claim @feathers_left.size == old @feathers_left.size - result.size
  claim every happening in result {
    happening is :caught_feather(place)
      and feathers_at(self, place) == feathers_at(old self, place) - 1
  }

  position = @chick.body.position
  index = @feathers_left.find_where(at => at.distance_to(position) < feather_range) else return []
  @chick.rest(0.12)
  [:caught_feather(@feathers_left.remove(index))]
}

// A chick in the river bobs there for a moment, and then starts again from the last ledge.
fn Flight.swim(edit self) -> List<Happening> {
  if not @is_swimming() and @chick.body.position.y > 0.0 { return [] }
  @ticks_in_water += 1
  @chick.body.float(tick)
  if @ticks_in_water == 1 {
    @dunkings += 1
    return [:splashed]
  }

  if @ticks_in_water < ticks_to_climb_out { return [] }
  @ticks_in_water = 0
  @chick.body = Body { position: @layout.climb_out_spot(@chick.body.position.x) }
  @chick.rest(1.0)
  [:climbed_out]
}
