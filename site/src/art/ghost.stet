// A rival as it's seen: a pale chick with a name tag, which points to it when it's out of sight.
import browser
import ../rules/body { Body }
import ../rules/growth { Build }
import ../rules/rival { Rival }
import ../rules/vector { Vector }
import ./camera { Camera, Screen }
import ./griffin { Griffin, draw_griffin }
import ./pen { Pen, at, line, placed, polygon }
import ./pose { Pose, standing }

const tag_color = "#46324c"

// These are in pixels.
const tag_size = at(68.0, 20.0)
const arrow_length = 11.0

// The pixels that a tag keeps clear of. At the top and the sides it leaves `arrow_room` as well.
// The margins are the tags' own, and aren't the readouts' heights, which a Screen has.
const least_top_margin = 54.0
const foot_margin = 62.0
const arrow_room = arrow_length + 3.0

// A hint pushes the tags down, but the room that's kept for one doesn't while it's empty.
fn top_margin(screen: Screen, has_hint: Bool) -> F64 {
  if has_hint { max(screen.top, least_top_margin) } else { least_top_margin }
}

pub type Ghost { name: Text, body: Body, build: Build, pose: Pose = standing }

pub fn Ghost.new(rival: Rival) -> Ghost {
  chick = rival.replay.flight.chick
  Ghost { name: rival.name, body: chick.body, build: chick.build }
}

// `ahead` is the time since the last tick, and `share` is how far its limbs move toward their pose.
pub fn Ghost.follow(edit self, rival: Rival, ahead: F64, share: F64) {
  flight = rival.replay.flight
  @body = flight.chick.body
  if not rival.has_arrived() { @body.position += @body.velocity * ahead }
  @pose += (Pose.of(flight) - @pose) * share
}

// `middle` is in pixels, and `arrow` is the way to a ghost that's out of sight.
data Tag { middle: Vector, arrow: Vector? }

// A tag hangs under its ghost, clear of the wings. It stays on the screen, inside the margins.
fn Ghost.tag(self, camera: Camera, screen: Screen, has_hint: Bool) -> Tag {
  top = top_margin(screen, has_hint)
  (place, half) = (camera.to_screen(@body.position, screen), tag_size / 2.0)
  is_in_sight = 0.0 <= place.x <= screen.width and top <= place.y <= screen.height
  y = if is_in_sight { place.y + 40.0 * camera.scale(screen) + half.y } else { place.y }
  inset = half + arrow_room
  middle = at(
    max(min(place.x, screen.width - inset.x), inset.x),
    max(min(y, lowest_tag(screen)), top + inset.y),
  )

  Tag { middle, arrow: if is_in_sight { none } else { (place - middle).direction() } }
}

fn lowest_tag(screen: Screen) -> F64 { screen.height - foot_margin - tag_size.y / 2.0 }

// If two tags would overlap, the lower one drops to a row of its own.
fn tags(ghosts: [Ghost], camera: Camera, screen: Screen, has_hint: Bool) -> List<Tag> {
  var found = ghosts.map(ghost => ghost.tag(camera, screen, has_hint))
  if found.size < 2 { return found }
  (gap, row) = (found[1].middle - found[0].middle, tag_size.y + 4.0)
  if gap.x.abs() < tag_size.x and gap.y.abs() < row {
    (upper, lower) = if gap.y < 0.0 { (1, 0) } else { (0, 1) }
    found[upper].middle.y = min(found[upper].middle.y, lowest_tag(screen) - row)
    found[lower].middle.y = found[upper].middle.y + row
  }

  found
}

// The pen is in the canyon's units. `has_hint` is whether a hint is showing.
pub fn draw_ghosts(
  pen: Pen,
  ghosts: [Ghost],
  camera: Camera,
  screen: Screen,
  has_hint: Bool,
  clock: F64,
  opacity: F64,
) {
  (bounds, pixel) = (camera.bounds(screen), 1.0 / camera.scale(screen))
  placed(pen, at(bounds.left, bounds.top), 0.0, at(pixel, -pixel), () => {
    pen.global_alpha = opacity
    for i, tag in tags(ghosts, camera, screen, has_hint) { tag.draw(pen, ghosts[i].name) }
  })

  // The ghosts go over the tags, so that no stroke is hidden.
  for ghost in ghosts {
    if bounds.is_near(ghost.body.position.x, 200.0) { ghost.draw(pen, clock, opacity) }
  }
}

fn Ghost.draw(self, pen: Pen, clock: F64, opacity: F64) {
  chick = Griffin {
    pose: @pose,
    build: @build,
    head: 1.15,
    nod: -0.6 * @body.pitch,
    is_awake: true,
    clock,
  }

  placed(pen, @body.position, @body.pitch, at(1.0, 1.0), () => {
    pen.global_alpha = 0.4 * opacity
    draw_griffin(pen, chick)

    // A second coat, which can only lighten, bleaches the colors and leaves the dark outline.
    pen.global_composite_operation = :screen
    pen.global_alpha = 0.6 * opacity
    draw_griffin(pen, chick)
  })
}

fn Tag.draw(self, pen: Pen, name: Str) {
  half = tag_size / 2.0
  if @arrow is some(way) {
    // The arrow stands where a line toward the ghost leaves the tag.
    foot = @middle + way * (1.0 + 1.0 / max(way.x.abs() / half.x, way.y.abs() / half.y))
    side = way.perpendicular() * 8.0
    polygon(pen, [foot + side, foot + way * arrow_length, foot - side], tag_color)
  }

  along = at(half.x - half.y, 0.0)
  line(pen, [@middle - along, @middle + along], tag_size.y, tag_color)
  pen.font = "600 12px system-ui, sans-serif"
  pen.text_align = :center
  pen.text_baseline = :middle
  pen.fill_style = "#fff6e6"
  pen.fill_text(name, @middle.x, @middle.y + 0.5, max_width: tag_size.x - 10.0)
}
