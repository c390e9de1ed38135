// Puts the whole picture together, from back to front.
import browser
import ../rules/flight { Flight }
import ../rules/vector { Vector }
import ./backdrop { draw_backdrop }
import ./camera { Camera, Screen }
import ./light { Light }
import ./pen { Pen, at, placed }
import ./terrain { draw_ledge, draw_rock }
import ./water { draw_river, draw_thermal, draw_waterfall }

pub fn draw_scene(pen: Pen, screen: Screen, flight: Flight, camera: Camera, hour: F64, clock: F64) {
  (light, bounds, layout) = (Light.at(hour), camera.bounds(screen), flight.layout)
  pen.line_cap = :round
  pen.line_join = :round
  draw_backdrop(pen, screen, camera, hour, clock, 0)
  scale = camera.scale(screen)
  placed(pen, camera.to_screen(Vector {}, screen), 0.0, at(scale, -scale), () => {
    for x in layout.thermals {
      if bounds.is_near(x, 150.0) { draw_thermal(pen, x, clock) }
    }

    for rock in flight.rocks { draw_rock(pen, rock, bounds, light) }
    for ledge in layout.perches() { draw_ledge(pen, ledge, bounds, light) }
    for x in layout.waterfalls {
      if bounds.is_near(x, 150.0) { draw_waterfall(pen, x, bounds, light, clock) }
    }

    draw_river(pen, bounds, light, clock)
  })
}
