// What's shown over the canyon during a flight.
import ./game

pub view Hud() {
  live flaps = game.flight.strokes.count(stroke => stroke.is_flap())
  live kicks = game.flight.strokes.count(stroke => stroke.is_kick())
  live work = game.flight.work()

  <section class="effort" aria-label="Work done today">
    <p class="eagle">
      <strong>"Eagle {@work.eagle.with_commas()} J"</strong>
      <small>{@flaps.with_noun("flap", "flaps")}</small>
    </p>
    <div class="split-bar">
      <i class="eagle" style.flex-grow={@work.eagle}></i>
      <i class="lion" style.flex-grow={@work.lion}></i>
    </div>
    <p class="lion">
      <strong>"Lion {@work.lion.with_commas()} J"</strong>
      <small>{@kicks.with_noun("kick", "kicks")}</small>
    </p>
  </section>
}
