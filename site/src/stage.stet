// The canvas, which fills the window and gives the game's clock its frames.
import browser
import ./art/camera { Screen }
import ./clock
import ./game
import ./hud { measure_screen }
import ./rules/flight { Flight }
import ./rules/replay { Replay }
import ./show

// A longer gap between frames slows the game down, so that a stutter can't cost a landing.
const longest_frame_seconds = 0.1

pub view Stage() {
  <canvas
    role="img"
    aria-label="A griffin chick in a canyon"
    on.mount={await animate(element)}
    on.pointerdown={if event.button == 0 { game.press(:pointer(event.id)) }}
    // With a handler for moves, the canvas hears a release even if the pointer has left it.
    on.pointermove={hear_overlapping_click(event)}
    on.pointerup={game.release(:pointer(event.id))}
    on.pointercancel={game.release(:pointer(event.id))}
    on.contextmenu={event.prevent_default()}
  ></canvas>
}

// While another mouse button is down, the browser reports the main one's press or release as a
// move.
fn hear_overlapping_click(event: PointerEvent) {
  mouse = browser.event_of(event.handle)?.as<MouseEvent>() else return
  if event.touch or mouse.button != 0 { return }
  if (mouse.buttons & 1) == 1 {
    game.press(:pointer(event.id))
  } else {
    game.release(:pointer(event.id))
  }
}

fn animate(canvas: HTMLCanvasElement) {
  // The clock never presses, releases or goes back for the player. A replay only has its own
  // flight.
  claim never uses Flight.press except [Replay.step]
  claim never uses Flight.release except [Replay.step]
  claim never uses Flight.go_back except [Replay.step]

  pen = canvas.get_context("2d") else return
  var last_frame = await Window.next_frame()
  loop {
    now = await Window.next_frame()
    clock.advance(((now - last_frame) / 1000.0).clamp(0.0, longest_frame_seconds))
    last_frame = now
    screen = measure_screen()
    density = fit(canvas, screen)
    pen.set_transform(density, 0, 0, density, 0, 0)
    show.scene.draw(pen, screen, game.flight)
  }
}

// Gives the canvas enough pixels for the screen, and returns how many make up one CSS pixel.
fn fit(canvas: HTMLCanvasElement, screen: Screen) -> F64 {
  density = min(window.device_pixel_ratio, 2.0)
  width = (screen.width * density).to_int_clamped(1, 16_384)
  height = (screen.height * density).to_int_clamped(1, 16_384)
  if canvas.width != width { canvas.width = width }
  if canvas.height != height { canvas.height = height }
  density
}
