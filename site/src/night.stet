// The card that shows how the day went, and how its work is turned into growth.
import ./game
import ./route_map { RouteMap }
import ./rules/growth { Build, Halves, divide, nightly_growth }
import ./rules/journey { Day }
import ./split_bar { SplitBar }

pub view Night() {
  day = Day.of(game.flight)

  <section class="sheet">
    <hgroup>
      <p class="eyebrow">"Night {game.day_number} · {game.stretch.title}"</p>
      <h1>
        if day.has_arrived { "Safe at her side" } else { "The sun set first" }
      </h1>
    </hgroup>
    if not day.has_arrived {
      <p class="blurb">"She carries you back to the ledge. You'll be stronger tomorrow."</p>
    }
    <RouteMap flight={game.flight} steps={game.scene.trail.steps}/>
    <ul class="facts">
      <li>"{day.seconds().to_fixed(1)} s"</li>
      <li>"{day.feathers} of {game.flight.layout.feathers.size} feathers"</li>
      <li>{Int(day.dunkings).with_noun("splash", "splashes")}</li>
    </ul>
    <Growth work={day.work} before={game.flight.chick.build} after={game.journey.build()}/>
    <button class="prompt" autofocus on.click={game.wake()}>"Wake up"</button>
  </section>
}

view Growth(work: Halves, before: Build, after: Build) {
  growth = divide(work)

  <div class="growth">
    <p>"Each night, {nightly_growth} points of growth go where the work was done."</p>
    <SplitBar halves={growth}/>
    <p class="eagle">
      <strong>"Eagle +{growth.eagle}"</strong>
      <span>"{work.eagle.with_commas()} J of flapping"</span>
      <span>"Wings {percent(before.eagle)} → {percent(after.eagle)}"</span>
    </p>
    <p class="lion">
      <strong>"Lion +{growth.lion}"</strong>
      <span>"{work.lion.with_commas()} J of kicking"</span>
      <span>"Legs {percent(before.lion)} → {percent(after.lion)}"</span>
    </p>
  </div>
}

pub fn percent(strength: F64) -> Text { "{(100.0 * strength).to_fixed(0)}%" }
