import browser
import ./art/camera { Screen }
import ./art/scene { Scene }
import ./rules/flight { Flight }
import ./rules/growth { Build }
import ./rules/stretches { Stretch }

fn animate(canvas: HTMLCanvasElement) {
  pen = canvas.get_context("2d") else return
  flight = Flight(Stretch.first_hop.layout(), Build {})
  screen = Screen { width: 1280.0, height: 720.0 }
  Scene(flight, screen, 0).draw(pen, screen, flight)
}

view Page() {
  <canvas
    width="1280"
    height="720"
    role="img"
    aria-label="The canyon"
    on.mount={animate(element)}
  ></canvas>
}
