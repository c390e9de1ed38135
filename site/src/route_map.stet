// A small map of a flight, with a dot wherever the paws sprang from a rock.
import ./art/trail { Step }
import ./rules/flight { Flight }
import ./rules/vector { Vector }

const width = 400.0
const height = 80.0

// The highest that the map shows. Heights are stretched, or the canyon would be a thin line.
const sky = 1000.0

pub view RouteMap(flight: Flight, steps: List<Step>) {
  length = flight.layout.finish_line() + 500.0

  <svg viewBox="0 0 {width} {height}" role="img" aria-label="A map of this flight">
    for i, rock in flight.rocks key i {
      <polygon points={rock.outline.map(corner => written(corner, length)).join(" ")}/>
    }
    <path class="eagle" d={path(steps.filter(step => step.is_spread), length)}/>
    <path class="lion" d={path(steps.filter(step => not step.is_spread), length)}/>
    for i, stroke in flight.strokes key i {
      :spring(spot) = stroke.move else continue
      <circle class="lion" cx={on_map(spot, length).x} cy={on_map(spot, length).y} r="2.2"/>
    }
  </svg>
}

fn on_map(point: Vector, length: F64) -> Vector {
  Vector { x: (point.x + 250.0) / length * width, y: (1.0 - point.y / sky) * height }
}

fn written(point: Vector, length: F64) -> Text {
  place = on_map(point, length)
  "{place.x.to_fixed(1)},{place.y.to_fixed(1)}"
}

fn path(steps: [Step], length: F64) -> Text {
  steps.map(step => "M{written(step.from, length)}L{written(step.to, length)}").join("")
}

expect path([Step { from: Vector {}, to: Vector { x: 750.0, y: 250.0 }, is_spread: true }], 2000.0)
  == "M50.0,80.0L200.0,60.0"
