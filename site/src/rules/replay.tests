import ./chick { Chick }
import ./pilot { Style, play }
import ./stretches { Stretch }

pub fn finish(edit replay: Replay) {
  while replay.flight.outcome() is none { replay.step() }
}

fn replay_of(flight: Flight) -> Replay {
  Replay(flight.layout, flight.chick.build, flight.strokes.map(Cue.of), flight.jumps)
}

// All that there is to a flight, apart from the names of the buttons that are down.
fn expect_same(again: Flight, first: Flight) {
  expect again.chick == first.chick and again.strokes == first.strokes
  expect again.jumps == first.jumps
  expect again.ticks == first.ticks and again.dunkings == first.dunkings
  expect again.feathers_left == first.feathers_left and again.held.size == first.held.size
}

test "a replay ends just as its flight did, and then stays put" {
  var flight = Flight(each(Stretch.all).layout(), Build { eagle: 1.3, lion: 1.1 })
  play(edit flight, each(Style.all))

  var replay = replay_of(flight)
  finish(edit replay)
  expect replay.flight.outcome() == :arrived
  expect_same(replay.flight, flight)
  for _ in 0..100 { replay.step() }
  expect_same(replay.flight, flight)
}

type Control = space | up | finger
type Input = toggle(Control) | go_back | wait(u8)

test "a replay is the same at every tick, however buttons and jumps overlap or share a tick" (
  stretch: Stretch,
  inputs: List<Input>,
) {
  var flight = Flight(stretch.layout(), Build { eagle: 1.2, lion: 1.5 })
  var chicks: List<Chick> = []
  for input in inputs + [:wait(1)] {
    match input {
      :toggle(control) => {
        button = Button.key(control.name)
        _ = if flight.held.has(button) { flight.release(button) } else { flight.press(button) }
      }
      :go_back => _ = flight.go_back()
      :wait(ticks) => for _ in 0..ticks {
        if flight.outcome() is not none { break }
        _ = flight.step()
        chicks.push(flight.chick)
      }
    }
  }

  var replay = replay_of(flight)
  for chick in chicks {
    replay.step()
    expect replay.flight.chick == chick
  }
}

test "a replay falls in the river where its flight did" {
  var flight = Flight(Stretch.long_water.layout(), Build {})
  for ticks in [60, 300] {
    _ = flight.press(Button.key("Space"))
    for _ in 0..ticks { _ = flight.step() }
    _ = flight.release(Button.key("Space"))
    for _ in 0..ticks * 6 { _ = flight.step() }
  }

  var replay = replay_of(flight)
  for _ in 0..flight.ticks { replay.step() }
  expect flight.dunkings > 0
  expect_same(replay.flight, flight)
}

test "a replay goes back before, between or after the strokes of one tick, as its flight did" {
  space = Button.key("Space")
  var flight = Flight(Stretch.stones.layout(), Build {})
  play(edit flight, :bounder, until_x: 3000.0)
  (place, times) = (each(0..=2), each(1, 2))
  for turn in 0..=2 {
    if turn == place {
      for _ in 0..times { expect flight.go_back() }
    }

    if turn < 2 {
      _ = if flight.is_spread() { flight.release(space) } else { flight.press(space) }
    }
  }

  play(edit flight, :bounder)
  var replay = replay_of(flight)
  finish(edit replay)
  expect replay.flight.outcome() == :arrived
  expect_same(replay.flight, flight)
}
