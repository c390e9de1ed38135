// The cards that are shown while the chick is waiting to fly.
import icons { Icon }
import widgets/dialog
import ./game
import ./record_book
import ./rules/growth { percent }
import ./rules/stretches { Stretch }
import ./waiting_card { Choices, Prompt, WaitingCard }

pub view Title() {
  has_best = record_book.all.get(game.stretch) is not none

  <WaitingCard>
    <h1><span class="eagle">"Half Eagle,"</span>" "<span class="lion">"Half Lion"</span></h1>
    <p class="blurb" class.familiar={has_best}>
      "You have an eagle's wings, a lion's hindquarters and no agreement between them."
    </p>
    <Controls/>
    if has_best { <ul class="facts"><BestTime/></ul> }
    <Prompt/>
  </WaitingCard>
}

pub view Morning() {
  <WaitingCard>
    <hgroup>
      <p class="eyebrow">
        "Day {game.day_number} · Stretch {Int(game.stretch) + 1} of {Stretch.all.size}"
      </p>
      <h1>{game.stretch.title}</h1>
    </hgroup>
    <p class="blurb">{game.stretch.blurb}</p>
    <Prospects/>
    <Prompt/>
    if game.journey.has_finished(:first_hop) {
      <Choices><button class="ghost" on.click={game.open_races()}>"Races"</button></Choices>
    }
  </WaitingCard>
}

// The chick's strength, and the times that it's up against.
pub view Prospects() {
  build = game.flight.chick.build

  <ul class="facts">
    <li class="eagle">"Wings {percent(build.eagle)}"</li>
    <li class="lion">"Legs {percent(build.lion)}"</li>
    <li>"Your mother took {game.stretch.par} s"</li>
    <BestTime/>
  </ul>
}

view BestTime() {
  if record_book.all.get(game.stretch) is some(record) {
    <li>"Your best is {record.best.seconds().to_fixed(1)} s"</li>
  }
}

view Controls() {
  <dl class="controls">
    <div class="eagle">
      <dt>"Press"</dt><dd>"The wings flap once and lift your chest. Keep holding to glide."</dd>
    </div>
    <div class="lion">
      <dt>"Release"</dt>
      <dd>"The legs kick once. They swing your rump, or spring off any rock in reach."</dd>
    </div>
    if game.phase == :paused {
      <div>
        <dt>"Go back"</dt>
        <dd>"In flight, " <Icon name={icons.undo_2}/> " or B goes back a ledge."</dd>
      </div>
    }
  </dl>
}

pub view Paused() {
  <WaitingCard class="paused">
    <h1>
      if game.is_race { "Race paused" } else { "Paused" }
    </h1>
    <Controls/>
    <Prompt to="fly on"/>
    <Choices>
      if game.is_race {
        <button class="ghost" on.click={game.start_race(game.stretch)}>"Race again"</button>
        <button class="ghost" on.click={game.open_races()}>"Back to the races"</button>
      } else {
        <button class="ghost" on.click={game.wake()}>"Start the day again"</button>
        if game.day_number > 1 {
          <button class="ghost" on.click={ask_to_hatch()}>"Hatch a new chick"</button>
        }
      }
    </Choices>
  </WaitingCard>
}

pub action ask_to_hatch() {
  skip if running

  seen = game.journey
  is_sure = await dialog.confirm(
    "Hatch a new chick?",
    detail: "This chick's journey and growth will be forgotten. Your records will be kept.",
    accept: "Hatch",
    decline: "Keep this one",
    is_destructive: true,
  )
  if is_sure { game.hatch(seen) }
}
