// The card that lists every stretch with its records, and starts a race.
import fields
import icons { Icon }
import extra/data_table { column }
import ./game
import ./record_book
import ./rules/growth { percent }
import ./rules/stretches { Stretch }

data Row { stretch: Stretch }
Row is fields.Fields

pub view RaceList() {
  live columns = [
    column("stretch", "Stretch", sortable: false),
    column("mother", "Mother", sortable: false, has_data: false),
    column("best", "Your best", sortable: false, has_data: false),
    column("feathers", "Feathers", sortable: false, has_data: false),
  ]
  live table =
    data_table.table(Stretch.all.map(stretch => Row { stretch }), row => row.stretch.name, @columns)

  <section class="sheet races">
    <header>
      <h1>"Races"</h1>
      <p aria-hidden="true">
        <span class="mark"><Icon name={icons.trophy}/></span>"beats her time"
      </p>
      <button class="prompt" autofocus on.click={game.close_races()}>"Back"</button>
    </header>
    <data_table.Table table={@table} label="Records" cards={false}>
      view cell(row, field) {
        match field {
          "stretch" => <Choice stretch={row.stretch}/>
          "mother" => "{row.stretch.par} s"
          "best" => <BestTime stretch={row.stretch}/>
          else => <MostFeathers stretch={row.stretch}/>
        }
      }
    </data_table.Table>
  </section>
}

view Choice(stretch: Stretch) {
  <button
    class="choice"
    disabled={not game.journey.has_finished(stretch)}
    on.click={game.start_race(stretch)}
  >
    {stretch.title}
  </button>
}

view BestTime(stretch: Stretch) {
  if record_book.all.get(stretch)?.best is some(best) {
    <p>
      <strong>"{best.seconds().to_fixed(1)} s"</strong>
      if stretch.is_beaten_in(best.ticks) {
        <span class="mark" role="img" aria-label="Beats her time">
          <Icon name={icons.trophy}/>
        </span>
      }
    </p>
    <small>
      <span class="eagle">"wings {percent(best.build.eagle)}"</span>" "
      <span class="lion">"legs {percent(best.build.lion)}"</span>
    </small>
  } else {
    "None yet"
  }
}

view MostFeathers(stretch: Stretch) {
  "{record_book.all.get(stretch)?.feathers else 0} of {stretch.layout().feathers.size}"
}
