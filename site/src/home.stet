// The card at the end of the journey.
import ./cards
import ./game
import ./rules/growth { divide, percent }
import ./rules/stretches { Stretch, feathers_in_canyon }
import ./split_bar { SplitBar }

pub view Home() {
  journey = game.journey

  <section class="sheet">
    <hgroup>
      <p class="eyebrow">"Home in {journey.days.size} days"</p>
      <h1 class={journey.nature().name}>{journey.nature().title}</h1>
    </hgroup>
    <p class="blurb">{journey.nature().remark}</p>
    <ul class="facts">
      <li class="eagle">"Wings {percent(journey.build().eagle)}"</li>
      <li class="lion">"Legs {percent(journey.build().lion)}"</li>
      <li>"{journey.seconds().to_fixed(1)} s of flying"</li>
      <li>"{journey.feathers()} of {feathers_in_canyon} feathers"</li>
      <li>"{journey.pars_beaten()} of her {Stretch.all.size} times beaten"</li>
    </ul>
    <ol class="nights" aria-label="Each night's growth">
      for i, day in journey.days key i {
        growth = divide(day.work)
        <li>
          <span>"Night {i + 1}"</span>
          <span class="eagle"><span class="sr-only">"Eagle "</span>"+{growth.eagle}"</span>
          <SplitBar halves={growth}/>
          <span class="lion"><span class="sr-only">"Lion "</span>"+{growth.lion}"</span>
        </li>
      }
    </ol>
    <div class="pair">
      <button class="prompt" on.click={game.open_races()}>"Races"</button>
      <button class="prompt" on.click={cards.ask_to_hatch()}>"Hatch a new chick"</button>
    </div>
  </section>
}
