// Half Eagle, Half Lion: a griffin chick learns to fly with one button.
import widgets/dialog
import ./art/markers { draw_foothold }
import ./art/scene { Scene }
import ./cards
import ./game
import ./home { Home }
import ./hud { Hud }
import ./night { Night }
import ./race_cards
import ./race_list { RaceList }
import ./record_book
import ./rules/chick { Chick }
import ./rules/flight { Flight }
import ./rules/journey { Day, Journey }
import ./rules/replay { Replay }
import ./sound
import ./stage { Stage }
import ./tools { Tools }

// No handler or task can move the wings or the legs except by a press or a release.
claim never uses Chick.flap except [Flight.press]
claim never uses Chick.kick except [Flight.release]

// A chick grows only by falling asleep, and then from the work of a day that was really flown.
claim before Journey.sleep(_, day) { Day.of returned day }
claim never uses Journey.sleep except [game.fall_asleep]

// A journey is only forgotten once the player has been asked, and has said yes.
claim before game.hatch(_) { dialog.confirm returned true }

// Nothing overwrites a saved journey but the one function that checks whose it is. The sound
// and the records have keys of their own.
claim never uses Storage.set except [
  game.save,
  sound.toggle,
  record_book.count_flight,
  record_book.count_days,
]

claim never uses game.save except [game.fall_asleep, game.hatch]

// Rivals move only through the one function that's proved to leave the player's flight alone.
claim never uses Replay.step except [game.step_rivals]

// Nothing lights up a rock but the one function that's proved to light the right one.
claim never uses draw_foothold except [Scene.draw_markers]

fn is_flight_key(event: KeyEvent) -> Bool { event.code is "Space" | "ArrowUp" }

fn key_down(event: KeyEvent) {
  // While Command is down, macOS doesn't report that another key has been let go.
  if event.meta { game.pause() }
  if event.ctrl or event.meta or event.alt { return }
  if event.key is "Escape" | "p" | "P" { game.pause() }
  if event.key == "Escape" { game.close_races() }
  if event.key is "m" | "M" and not event.repeat { sound.toggle() }
  if event.key is "b" | "B" and not event.repeat { game.go_back() }
  if not is_flight_key(event) { return }

  // Only the cards that wait for a button leave a fresh press to the one that has the focus.
  if game.phase is not :night | :home | :races | :finished or event.repeat {
    event.prevent_default()
  }

  if not event.repeat { game.press(:key(event.code)) }
}

view Page() {
  <main class="dark" on.keydown={key_down(event)} on.keyup={game.release(:key(event.code))}>
    <Stage/>
    if game.phase is :ready | :flying | :paused { <Hud/> }
    match game.phase {
      :morning => if game.day_number == 1 { <cards.Title/> } else { <cards.Morning/> }
      :paused => <cards.Paused/>
      :night => <Night/>
      :home => <Home/>
      :races => <RaceList/>
      :ready => <race_cards.Ready/>
      :finishing | :finished => <race_cards.Finish/>
      :flying | :dusk => {}
    }
    <Tools/>
    <dialog.ConfirmDialog/>
  </main>
}
