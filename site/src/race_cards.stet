// The cards before and after a race.
import ./cards
import ./game
import ./route_map { RouteMap }
import ./rules/flight { tick }
import ./show
import ./waiting_card { Choices, Prompt, WaitingCard }

pub view Ready() {
  <WaitingCard>
    <hgroup><p class="eyebrow">"Race"</p><h1>{game.stretch.title}</h1></hgroup>
    <cards.Prospects/>
    <Prompt/>
    <Choices>
      <button class="ghost" on.click={game.open_races()}>"Back to the races"</button>
    </Choices>
  </WaitingCard>
}

pub view Finish() {
  flight = game.flight

  // Until the player's beat has stopped, presses go through the card to the canvas, which hears
  // them.
  is_early = game.phase == :finishing

  <section class="sheet" class.see-through={is_early}>
    <hgroup><p class="eyebrow">"Race · {game.stretch.title}"</p><h1>{headline()}</h1></hgroup>
    <RouteMap flight={flight} steps={show.scene.trail.steps}/>
    if flight.outcome() == :arrived {
      <ul class="facts">
        <li>"{flight.seconds().to_fixed(1)} s"</li>
        <li>"{flight.feathers_caught()} of {flight.layout.feathers.size} feathers"</li>
      </ul>
      <div class="gaps">
        <p>"{gap(flight.ticks, game.stretch.par_ticks())} your mother"</p>
        if game.earlier_best is some(best) { <p>"{gap(flight.ticks, best)} your earlier best"</p> }
      </div>
    } else {
      <p class="blurb">"Only a flight that arrives can set a record."</p>
    }
    <div class="pair">
      <button
        class="prompt"
        disabled={is_early}
        autofocus={not is_early}
        on.click={game.start_race(game.stretch)}
      >
        "Race again"
      </button>
      <button class="prompt" disabled={is_early} on.click={game.open_races()}>
        "Back to the races"
      </button>
    </div>
  </section>
}

fn headline() -> Str {
  if game.flight.outcome() != :arrived { return "The sun set first" }
  if game.is_new_best() { return "New best!" }
  if game.stretch.is_beaten_in(game.flight.ticks) { "You beat her time!" } else { "Finished" }
}

// A close finish gets a second decimal, so that it never reads as a gap of nothing.
fn gap(ticks: Int, other: Int) -> Text {
  if ticks == other { return "Level with" }
  seconds = F64((ticks - other).abs()) * tick
  size = seconds.to_fixed(if seconds < 0.1 { 2 } else { 1 })
  if ticks < other { "{size} s ahead of" } else { "{size} s behind" }
}

test gap {
  3120, 2760 => "3.0 s behind"
  3120, 3660 => "4.5 s ahead of"
  3120, 3120 => "Level with"
  3119, 3120 => "0.01 s ahead of"
  3132, 3120 => "0.1 s behind"
}
