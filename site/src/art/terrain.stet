// The rocks and the plants on them, drawn in the canyon's own units.
import browser
import ../rules/canyon { Ledge }
import ../rules/rock { Rock }
import ../rules/vector { Vector }
import ./camera { Bounds }
import ./color { rgb }
import ./light { Light }
import ./noise { cell, scatter, wander }
import ./pen { Pen, at, line, oval, polygon, trace_path, use_gradient }

pub fn draw_rock(pen: Pen, rock: Rock, bounds: Bounds, light: Light) {
  if rock.right < bounds.left or rock.left > bounds.right { return }
  pen.save()
  polygon(pen, rock.outline, light.rock.mix(light.shade, 0.62).css())
  pen.clip()

  // The same outline, moved a little, leaves a shadow down the far side and along any underside.
  trace_path(pen, rock.outline.map(corner => corner + at(-30.0, 14.0)))
  use_gradient(pen, 380.0, light.rock.css(), -120.0, light.rock.mix(light.shade, 0.55).css())
  pen.fill()
  visible = Bounds {
    ..bounds,
    left: max(rock.left, bounds.left),
    right: min(rock.right, bounds.right),
  }

  draw_strata(pen, visible, light)
  draw_cracks(pen, visible, light)
  line(pen, rock.outline, 5.0, light.shade.css(opacity: 0.5))
  pen.restore()
}

// The layers lie at the same heights in every rock, as they do in a real canyon.
fn draw_strata(pen: Pen, bounds: Bounds, light: Light) {
  thickness = 42.0
  step = 70.0
  for layer in cell(bounds.bottom / thickness) - 1..=cell(bounds.top / thickness) {
    var points = List<Vector>()
    for n in cell(bounds.left / step)..=cell(bounds.right / step) + 1 {
      points.push(at(F64(n) * step, (F64(layer) + 0.6 * wander(F64(n) / 3.0, layer)) * thickness))
    }

    color = if layer % 2 == 0 {
      light.shade.css(opacity: 0.17)
    } else {
      light.horizon.css(opacity: 0.14)
    }

    line(pen, points, 4.0 + 18.0 * scatter(layer, 11), color)
  }
}

fn draw_cracks(pen: Pen, bounds: Bounds, light: Light) {
  spacing = 130.0
  color = light.shade.css(opacity: 0.3)
  for column in cell(bounds.left / spacing) - 1..=cell(bounds.right / spacing) {
    for row in cell(bounds.bottom / spacing)..=cell(bounds.top / spacing) + 1 {
      if scatter(column, row) < 0.45 { continue }
      top = at(F64(column) + scatter(column, row + 40), F64(row) + scatter(column, row + 80))
        * spacing
      lean = 12.0 * scatter(column, row + 120) - 6.0
      line(
        pen,
        [top, top + at(lean, -16.0), top + at(-0.4 * lean, -27.0), top + at(lean, -48.0)],
        1.6,
        color,
      )
    }
  }
}

// The pale cap of a ledge, which shows where the chick can land, and what grows on it.
pub fn draw_ledge(pen: Pen, ledge: Ledge, bounds: Bounds, light: Light) {
  spacing = 46.0
  (left, right) = (max(ledge.left, bounds.left - 60.0), min(ledge.right, bounds.right + 60.0))
  if left >= right { return }
  for n in cell(left / spacing) + 1..cell(right / spacing) {
    draw_plant(pen, at((F64(n) + 0.6 * scatter(n, 20)) * spacing, ledge.height - 1.0), n, light)
  }

  y = ledge.height - 4.5
  line(pen, [at(left, y - 5.0), at(right, y - 5.0)], 12.0, light.shade.css(opacity: 0.25))
  line(pen, [at(left, y), at(right, y)], 9.0, light.rock.mix(light.horizon, 0.55).css())
}

fn draw_plant(pen: Pen, root: Vector, n: Int, light: Light) {
  green = rgb(0x6f9a52).mix(light.shade, 0.3).mix(light.rock, 0.12)
  kind = scatter(n, 21)
  size = 0.7 + 0.6 * scatter(n, 22)
  if kind < 0.34 {
    for lean in [-7.0, -2.5, 2.0, 7.0] {
      line(
        pen,
        [root + at(0.4 * lean, 0.0), root + at(lean, 13.0 - 0.6 * lean.abs()) * size],
        1.8,
        green.css(),
      )
    }
  } else if kind < 0.43 {
    for pad in [at(0.0, 8.0), at(-7.0, 19.0), at(7.0, 21.0)] {
      oval(pen, root + pad * size, 5.5 * size, 8.5 * size, green.css(), tilt: -0.07 * pad.x)
    }

    oval(pen, root + at(11.0, 29.0) * size, 2.6, 2.6, rgb(0xff7d96).mix(light.rock, 0.3).css())
  } else if kind < 0.55 {
    oval(pen, root + at(0.0, 2.0), 7.0 * size, 4.5 * size, light.rock.mix(light.shade, 0.35).css())
  }
}
