// The end of a run down the flood.
import fields
import extra/data_table { column }
import ../rules/run { Run }
import ../rules/trip { Trip }
import ../voyage
import ../wording { clock }
import ./map_and_gossip { MapAndGossip }
import ./unsaved { Unsaved }

// A run that ended by turning back or reloading has no trip to map.
pub view Ending(run: Run, trip: Trip) {
  <div class="ending" class.at-sea={run.has_reached_sea()}>
    <header>
      <p class="kicker">"The Flood · number {run.flood}"</p>
      <h1 tabindex="-1" autofocus>
        if run.has_reached_sea() { "The sea!" } else { "Out of honey" }
      </h1>
      <p class="summary">
        if run.has_reached_sea() {
          "You brought {run.pots.with_noun("pot", "pots")} of honey through the flood."
        } else {
          "Your run is over, with {run.outcome().reaches.with_noun("reach", "reaches")} to its name."
        }
      </p>
      <div class="choices">
        <button on.click={voyage.leave()}>"All legs"</button>
        <button on.click={voyage.open_flood(run.flood)}>"The same flood again"</button>
        <button class="primary" on.click={voyage.choose_flood()}>"A new flood"</button>
      </div>
    </header>
    <article class="sheet">
      <Unsaved/>
      <Reaches run={run}/>
      if trip.has_landed() {
        <h2>"The map of reach {run.landings.size}"</h2>
        <MapAndGossip trip={trip}/>
      }
    </article>
  </div>
}

pub data Row { reach: Int, pots: Int, seconds: Int }
pub Row is fields.Fields

view Reaches(run: Run) {
  live rows = List.filled_by(run.landings.size, i => Row {
    reach: i + 1,
    pots: run.landings[i].pots,
    seconds: run.landings[i].seconds,
  })

  live columns = [column("reach", "Reach"), column("pots", "Pots"), column("seconds", "Time")]
  live table = data_table.table(@rows, row => "{row.reach}", @columns)

  <section class="reaches">
    <data_table.Table
      table={@table}
      label="The reaches you landed"
      empty="You landed no reach."
      class="landings"
      cards={false}
    >
      view cell(row, field) {
        if field == "seconds" { {clock(row.seconds)} } else { {@table.cell_text(row, field)} }
      }
    </data_table.Table>
    <p class="total">"Total time " <b>{clock(run.seconds())}</b></p>
  </section>
}
