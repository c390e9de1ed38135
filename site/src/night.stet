// The card that shows how the day went, and how its work is turned into growth.
import browser
import ./game
import ./route_map { RouteMap }
import ./rules/growth { Build, Halves, divide, nightly_growth, percent }
import ./rules/journey { Day }
import ./rules/stretches { Stretch }
import ./show
import ./split_bar { SplitBar }

pub view Night() {
  day = Day.of(game.flight)

  // If it's too tall, it opens at its foot. The focus doesn't scroll to a button that half shows.
  <section class="sheet" on.mount={element.scroll_top = element.scroll_height}>
    <hgroup>
      <p class="eyebrow">"Night {game.day_number} · {game.stretch.title}"</p>
      <h1>{headline(day, game.stretch)}</h1>
    </hgroup>
    if not day.has_arrived {
      <p class="blurb">"She carries you back to the ledge. You'll be stronger tomorrow."</p>
    }
    <RouteMap flight={game.flight} steps={show.scene.trail.steps}/>
    <ul class="facts">
      <li>
        "{day.seconds().to_fixed(1)} s" if day.has_arrived { " (she took {game.stretch.par})" }
      </li>
      if game.is_new_best() { <li class="triumph">"New best!"</li> }
      <li>"{day.feathers} of {game.flight.layout.feathers.size} feathers"</li>
      <li>{Int(day.dunkings).with_noun("splash", "splashes")}</li>
    </ul>
    <Growth work={day.work} before={game.flight.chick.build} after={game.journey.build()}/>
    <button class="prompt" autofocus on.click={game.wake()}>"Wake up"</button>
  </section>
}

fn headline(day: Day, stretch: Stretch) -> Str {
  if not day.has_arrived { return "The sun set first" }
  if day.beats_par(stretch) { "You beat her time!" } else { "Safe at her side" }
}

view Growth(work: Halves, before: Build, after: Build) {
  growth = divide(work)

  <div class="growth">
    <p>"{nightly_growth} points of growth, shared by the work done:"</p>
    <SplitBar halves={growth}/>
    <p class="eagle">
      <strong>"Eagle +{growth.eagle}"</strong>
      <span>"{work.eagle.with_commas()} J of flapping"</span>
      <span>"Wings {percent(before.eagle)} → {percent(after.eagle)}"</span>
    </p>
    <p class="lion">
      <strong>"Lion +{growth.lion}"</strong>
      <span>"{work.lion.with_commas()} J of kicking"</span>
      <span>"Legs {percent(before.lion)} → {percent(after.lion)}"</span>
    </p>
  </div>
}
