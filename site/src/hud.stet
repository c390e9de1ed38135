// What's shown over the canyon during a flight. The camera keeps the chick between `.advice` and
// `.foot`, so nothing may be put there.
import icons { Icon }
import page
import ./art/camera { Screen }
import ./game
import ./rules/flight { daylight_seconds }
import ./rules/rhythm { rhythm_of }
import ./split_bar { SplitBar }

pub view Hud() {
  <Status/>
  if game.phase == :flying { <Advice/> }
  <div class="foot see-through">
    if game.phase == :flying { <Rhythm/> }
    <Effort/>
  </div>
  <ul class="sr-only" aria-label="Rivals">
    for rival in game.rivals { <li>"{rival.name} {rival.standing(game.flight)}"</li> }
  </ul>
}

// The window's size, and how much of it the readouts hide. They're measured, since that depends on
// the window and the browser's font. Stet puts its notice that a save has failed in #notices, which
// is at the foot too.
pub fn measure_screen() -> Screen {
  (width, height) = Window.size()
  at_foot = [".foot", "#notices > *"].filter_map(part => page.rect(part))
  Screen {
    width: F64(max(width, 1)),
    height: F64(max(height, 1)),
    top: page.rect(".advice").map(box => box.y + box.height) else 0.0,
    foot: at_foot.map(box => F64(height) - box.y).max() else 0.0,
  }
}

view Status() {
  live percent = (100.0 * game.flight.layout.progress(game.flight.chick.body.position.x)).floor()
  live daylight = (F64(daylight_seconds) - game.flight.seconds()).ceil()

  <header class="readout see-through">
    if game.is_race { <b>"Race"</b> }
    <strong>{game.stretch.title}</strong>
    <progress aria-label="The way to your mother" max="100" value={@percent}></progress>
    <p id="feathers">
      <Icon name={icons.feather}/>
      "{game.flight.feathers_caught()}/{game.flight.layout.feathers.size}"
      <span class="sr-only">" feathers"</span>
    </p>
    <p id="daylight" class.late={@daylight <= 15.0}>
      <Icon name={icons.sun}/>
      "{@daylight.to_fixed(0)} s"
      <span class="sr-only">" of daylight"</span>
    </p>
  </header>
}

view Advice() {
  live hint = game.flight.layout.hint_at(game.flight.chick.body.position.x)

  <div class="advice see-through" role="status">
    if not @hint.is_empty() { <p key={@hint}>{@hint}</p> }
  </div>
}

view Rhythm() {
  live rhythm = rhythm_of(game.flight)

  if @rhythm is some(rhythm) {
    <p class="rhythm {rhythm.name}" key={rhythm}>{rhythm.title}</p>
  }
}

view Effort() {
  live flaps = game.flight.strokes.count(stroke => stroke.is_flap())
  live kicks = game.flight.strokes.count(stroke => stroke.is_kick())
  live work = game.flight.work()

  <section class="effort" aria-label="Work done on this flight">
    <p class="eagle">
      <strong>"Eagle {@work.eagle.with_commas()} J"</strong>
      <small>{@flaps.with_noun("flap", "flaps")}</small>
    </p>
    <SplitBar halves={@work}/>
    <p class="lion">
      <strong>"Lion {@work.lion.with_commas()} J"</strong>
      <small>{@kicks.with_noun("kick", "kicks")}</small>
    </p>
  </section>
}
