import browser
import ./art/camera { Camera, Screen }
import ./art/scene { draw_scene }
import ./rules/flight { Flight }
import ./rules/growth { Build }
import ./rules/stretches { Stretch }

fn animate(canvas: HTMLCanvasElement) {
  pen = canvas.get_context("2d") else return
  flight = Flight(Stretch.veils.layout(), Build {})
  screen = Screen { width: 1280.0, height: 720.0 }
  camera = Camera.following(flight.chick.body.position, screen)
  loop {
    draw_scene(pen, screen, flight, camera, 0.0, await Window.next_frame() / 1000.0)
  }
}

view Page() {
  <canvas
    width="1280"
    height="720"
    role="img"
    aria-label="The canyon"
    on.mount={await animate(element)}
  ></canvas>
}
