// The state of the game, and the only way in for presses and releases.
import storage
import ./art/scene { Scene }
import ./hud { measure_screen }
import ./record_book
import ./rules/flight { Button, Flight, Happening, Stroke, tick }
import ./rules/growth { Build }
import ./rules/journey { Day, Journey }
import ./rules/lull { Lull }
import ./rules/rival { Rival, line_up }
import ./rules/stretches { Stretch }
import ./sound

// Dusk is long enough for the player to stop pressing before the night's button appears.
const dusk_length = 2s

// A day runs from `morning` to `night`. A race is chosen in `races`, and runs from `ready` to
// `finished`. Its card is up while it's `finishing` too, but the buttons don't work yet.
pub type Phase =
  | morning
  | flying
  | paused
  | dusk
  | night
  | home
  | races
  | ready
  | finishing
  | finished

// A journey that changes in another tab ends a race here too, since this chick is then out of date.
live saved = storage.slot("journey", Journey(), on.outside_change: wake())
pub live journey = @saved.value

// The day's number, and the stretch and flight of the day or race that's being shown, which last
// through its night or its card.
pub var day_number = 1
pub var stretch = Stretch.first_hop
pub var flight = Flight(@stretch.layout(), @journey.build())
pub var scene = Scene(@flight, measure_screen(), 0)
pub var phase = Phase.morning
pub var is_race = false

// They line up at the first press.
pub var rivals: List<Rival> = []

// The ticks of the best that the latest flight found when it arrived, or none after a sunset.
pub var earlier_best: Size? = none

var lull = Lull(Set())

// Time that has passed but doesn't yet make up a whole tick.
var spare_seconds = 0.0

pub live can_fly = @phase is :morning | :ready | :flying | :paused

// A button can't be left down while nobody is flying, or its kick would be lost.
tested claim if @phase is :morning | :ready | :paused { @flight.held.is_empty() }

// The chick that's flying is the one that the saved nights have grown, on the day that comes next.
tested claim if @can_fly {
  @flight.chick.build == Build.after(@journey.growth()) and @day_number == @journey.today()
}

// A race is only ever down a stretch that this chick has finished.
tested claim if @is_race { @journey.has_finished(@stretch) }

task open_the_saved_day { wake() }

// Begins the journey's next day, or shows the ending if the chick is home.
pub fn wake() {
  wait_for_night.stop()

  // The journey may have been saved before there were records.
  record_book.count_days(@journey)
  @day_number = @journey.today()
  stand_at(@journey.stretch() else :eyrie)
  @is_race = false
  @phase = journeys_card()
  if @phase == :home { @scene.go_home(@flight.layout, measure_screen()) }
}

fn stand_at(start: Stretch) {
  @stretch = start
  @flight = Flight(start.layout(), @journey.build())
  @scene = Scene(@flight, measure_screen(), Int(start))
  @rivals = []
  @spare_seconds = 0.0
}

fn journeys_card() -> Phase {
  if @journey.stretch() is none { :home } else { :morning }
}

// The list is shown over the journey, so this leaves any race.
pub fn open_races() {
  if @is_race { wake() }
  @phase = :races
}

pub fn close_races() {
  if @phase == :races { @phase = journeys_card() }
}

pub fn start_race(chosen: Stretch) {
  stand_at(chosen)
  @is_race = true
  @phase = :ready
}

// Returns false, and saves nothing, if another tab has changed the journey since it was `seen`.
pub fn save(seen: Journey, next: Journey) -> Bool { @saved.change(it => it.move_on(seen, next)) }

// Forgets the journey that was `seen`, and starts another from the nest.
pub fn hatch(seen: Journey) {
  _ = save(seen, Journey())
  wake()
}

// The press that starts or resumes a flight is a flap like any other.
pub fn press(button: Button) {
  claim Flight.press.calls.size == if old @can_fly { 1 } else { 0 }

  if @phase == :finishing { @lull.press(button) }
  if not @can_fly { return }
  if @phase is :morning | :ready { @rivals = line_up(@stretch, record_book.all) }
  @phase = :flying
  show_stroke(@flight.press(button))
}

pub fn release(button: Button) {
  claim Flight.release.calls.size == if old @can_fly { 1 } else { 0 }

  if @phase == :finishing { @lull.release(button) }
  if @can_fly { show_stroke(@flight.release(button)) }
}

pub fn go_back() {
  claim Flight.go_back.calls.size == if old @phase == :flying { 1 } else { 0 }
  claim Flight.press never called and Flight.release never called
  claim @phase == old @phase and @flight.ticks == old @flight.ticks

  if @phase == :flying and @flight.go_back() { @scene.show_jump(@flight, measure_screen()) }
}

fn show_stroke(made: Stroke?) {
  stroke = made else return
  @scene.show_stroke(stroke)

  // A stroke that did more work is louder.
  force = min(0.25 + F64(stroke.millijoules) / 40_000.0, 1.0)
  match stroke.move {
    :flap => sound.play(:flap, force: force)
    :swing => sound.play(:swing)
    :spring(_) => sound.play(:spring, force: force)
  }
}

fn show_happening(happening: Happening) {
  @scene.show_happening(happening, @flight, measure_screen())
  match happening {
    :caught_feather(_) => sound.play(:feather)
    :splashed => sound.play(:splash)
    :climbed_out => return
  }
}

// Pausing lets go of every button, since a release in another window would never be heard.
pub fn pause() {
  if @phase == :finishing { @lull = Lull(Set()) }
  if @phase != :flying { return }
  for button in copy @flight.held { release(button) }
  @phase = :paused
}

task pause_when_away {
  // A phone can hide the page without taking its focus, which no page test can do.
  claim before Window.wait_for(names) { names.has("blur") and names.has("visibilitychange") }

  loop {
    await Window.wait_for(["blur", "visibilitychange"])
    pause()
  }
}

pub fn advance(seconds: F64) {
  match @phase {
    :morning | :home | :races | :ready => @scene.show_still(seconds, measure_screen())
    :flying => fly(seconds)
    :paused => return
    :dusk | :night => {
      let_rivals_finish(seconds)
      @scene.show_nightfall(seconds, measure_screen(), @journey.build())
    }
    :finishing | :finished => {
      if @lull.pass(seconds) { @phase = :finished }
      let_rivals_finish(seconds)
      @scene.show_landing(seconds, measure_screen())
    }
  }
}

fn fly(seconds: F64) {
  @spare_seconds += seconds
  while @spare_seconds >= tick and @flight.outcome() is none {
    @spare_seconds -= tick
    for happening in @flight.step() { show_happening(happening) }
    step_rivals()
  }

  @scene.show_rivals(seconds, @rivals, @spare_seconds)
  @scene.show_flight(seconds, measure_screen(), @flight, @spare_seconds)
  if @flight.outcome() is none { return }

  // An arrival counts even if the day turns out to have been flown in another tab too.
  has_arrived = @flight.outcome() == :arrived
  @earlier_best = if has_arrived { record_book.count_flight(@stretch, @flight) } else { none }
  if @is_race { finish_race() } else { fall_asleep() }
}

fn finish_race() {
  @lull = Lull(@flight.held)
  @phase = :finishing
  show_outcome()
}

fn show_outcome() {
  if @flight.outcome() == :arrived {
    sound.play(:chirp)
  } else {
    @scene.carry_back(@flight.layout, measure_screen())
  }
}

pub fn is_new_best() -> Bool { @earlier_best is some(ticks) and @flight.ticks < ticks }

fn step_rivals() {
  // A rival never affects the player's flight, and is silent.
  claim identical(@flight, old @flight)
  claim never uses sound.play

  for edit rival in @rivals { rival.replay.step() }
}

// A rival that the player has beaten flies on while it fades.
fn let_rivals_finish(seconds: F64) {
  @spare_seconds += seconds
  while @spare_seconds >= tick {
    @spare_seconds -= tick
    step_rivals()
  }

  @scene.show_rivals(seconds, @rivals, @spare_seconds)
}

// The day is saved at once, so closing the page at night loses nothing.
fn fall_asleep() {
  // A race is never slept on.
  proved require not @is_race

  day = Day.of(@flight)
  var tomorrow = copy @journey
  tomorrow.sleep(day)
  if not save(@journey, tomorrow) {
    wake()
    return
  }

  @phase = :dusk
  show_outcome()
  wait_for_night()
}

action wait_for_night() {
  skip if running

  await sleep(dusk_length)
  @phase = :night
}
