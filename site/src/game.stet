// The state of the game, and the only way in for presses and releases. clock.stet moves it on, and
// show.stet turns it into a picture and sounds.
import storage
import ./clock
import ./record_book
import ./rules/flight { Button, Flight }
import ./rules/growth { Build }
import ./rules/journey { Day, Journey }
import ./rules/lull { Lull }
import ./rules/rival { Rival, line_up }
import ./rules/stretches { Stretch }
import ./show
import ./sound

// Dusk is long enough for the player to stop pressing before the night's button appears.
const dusk_length = 2s

// A day runs from `morning` to `night`. A race is chosen in `races`, and runs from `ready` to
// `finished`. Its card is up while it's `finishing` too, but the buttons don't work yet.
pub type Phase =
  | morning
  | flying
  | paused
  | dusk
  | night
  | home
  | races
  | ready
  | finishing
  | finished

// A journey that changes in another tab ends a race here too, since this chick is then out of date.
live saved = storage.slot("journey", Journey(), on.outside_change: wake())
pub live journey = @saved.value

// The day's number, and the stretch and flight of the day or race that's being shown, which last
// through its night or its card.
pub var day_number = 1
pub var stretch = Stretch.first_hop
pub var flight = Flight(@stretch.layout(), @journey.build())
pub var phase = Phase.morning
pub var is_race = false

// They line up at the first press.
pub var rivals: List<Rival> = []

// The ticks of the best that the latest flight found when it arrived, or none after a sunset.
pub var earlier_best: Size? = none

var lull = Lull(Set())

pub live can_fly = @phase is :morning | :ready | :flying | :paused

// A button can't be left down while nobody is flying, or its kick would be lost.
tested claim if @phase is :morning | :ready | :paused { @flight.held.is_empty() }

// The chick that's flying is the one that the saved nights have grown, on the day that comes next.
tested claim if @can_fly {
  @flight.chick.build == Build.after(@journey.growth()) and @day_number == @journey.today()
}

// A race is only ever down a stretch that this chick has finished.
tested claim if @is_race { @journey.has_finished(@stretch) }

task open_the_saved_day { wake() }

// Begins the journey's next day, or shows the ending if the chick is home.
pub fn wake() {
  wait_for_night.stop()

  // The journey may have been saved before there were records.
  record_book.count_days(@journey)
  @day_number = @journey.today()
  stand_at(@journey.stretch() else :eyrie)
  @is_race = false
  @phase = journeys_card()
  if @phase == :home { show.homecoming() }
}

fn stand_at(start: Stretch) {
  @stretch = start
  @flight = Flight(start.layout(), @journey.build())
  show.new_flight()
  @rivals = []
  clock.reset()
}

fn journeys_card() -> Phase {
  if @journey.stretch() is none { :home } else { :morning }
}

// The list is shown over the journey, so this leaves any race.
pub fn open_races() {
  if @is_race { wake() }
  @phase = :races
}

pub fn close_races() {
  if @phase == :races { @phase = journeys_card() }
}

pub fn start_race(chosen: Stretch) {
  stand_at(chosen)
  @is_race = true
  @phase = :ready
}

// Returns false, and saves nothing, if another tab has changed the journey since it was `seen`.
pub fn save(seen: Journey, next: Journey) -> Bool { @saved.change(it => it.move_on(seen, next)) }

// Forgets the journey that was `seen`, and starts another from the nest.
pub fn hatch(seen: Journey) {
  _ = save(seen, Journey())
  wake()
}

// The press that starts or resumes a flight is a flap like any other.
pub fn press(button: Button) {
  claim Flight.press.calls.size == if old @can_fly { 1 } else { 0 }

  if @phase == :finishing { @lull.press(button) }
  if not @can_fly { return }
  if @phase is :morning | :ready { @rivals = line_up(@stretch, record_book.all) }
  @phase = :flying
  if @flight.press(button) is some(flap) { show.stroke(flap) }
}

pub fn release(button: Button) {
  claim Flight.release.calls.size == if old @can_fly { 1 } else { 0 }

  if @phase == :finishing { @lull.release(button) }
  if @can_fly and @flight.release(button) is some(kick) { show.stroke(kick) }
}

pub fn go_back() {
  claim Flight.go_back.calls.size == if old @phase == :flying { 1 } else { 0 }
  claim Flight.press never called and Flight.release never called
  claim @phase == old @phase and @flight.ticks == old @flight.ticks

  if @phase == :flying and @flight.go_back() { show.jump() }
}

// Pausing lets go of every button, since a release in another window would never be heard.
pub fn pause() {
  if @phase == :finishing { @lull = Lull(Set()) }
  if @phase != :flying { return }
  for button in copy @flight.held { release(button) }
  @phase = :paused
}

task pause_when_away {
  // A phone can hide the page without taking its focus, which no page test can do.
  claim before Window.wait_for(names) { names.has("blur") and names.has("visibilitychange") }

  loop {
    await Window.wait_for(["blur", "visibilitychange"])
    pause()
  }
}

// Whether anything is flying. After the player's flight, the rivals fly on while they fade.
pub fn is_ticking() -> Bool {
  match @phase {
    :flying => @flight.outcome() is none
    :dusk | :night | :finishing | :finished => true
    :morning | :paused | :home | :races | :ready => false
  }
}

// Moves on by one tick.
pub fn step() {
  if @phase == :flying {
    for happening in @flight.step() { show.happening(happening) }
  }

  step_rivals()
}

fn step_rivals() {
  // A rival never affects the player's flight, and is silent.
  claim identical(@flight, old @flight)
  claim never uses sound.play

  for edit rival in @rivals { rival.replay.step() }
}

// A flight, or the lull after a race, may have ended in the frame that took these seconds.
pub fn change_phase_if_due(seconds: F64) {
  match @phase {
    :flying if @flight.outcome() is not none => count_and_end_flight()
    :finishing => if @lull.pass(seconds) { @phase = :finished }
    else => return
  }
}

fn count_and_end_flight() {
  // An arrival counts even if the day turns out to have been flown in another tab too.
  has_arrived = @flight.outcome() == :arrived
  @earlier_best = if has_arrived { record_book.count_flight(@stretch, @flight) } else { none }
  if @is_race { finish_race() } else { fall_asleep() }
}

fn finish_race() {
  @lull = Lull(@flight.held)
  @phase = :finishing
  show.outcome()
}

pub fn is_new_best() -> Bool { @earlier_best is some(ticks) and @flight.ticks < ticks }

// The day is saved at once, so closing the page at night loses nothing.
fn fall_asleep() {
  // A race is never slept on.
  proved require not @is_race

  day = Day.of(@flight)
  var tomorrow = copy @journey
  tomorrow.sleep(day)
  if not save(@journey, tomorrow) {
    wake()
    return
  }

  @phase = :dusk
  show.outcome()
  wait_for_night()
}

action wait_for_night() {
  skip if running

  await sleep(dusk_length)
  @phase = :night
}
