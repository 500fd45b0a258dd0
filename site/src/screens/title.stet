// The first screen, with a choice of legs, and the Flood.
import ../logbook
import ../rules/flood { reach_count }
import ../rules/legs { Leg }
import ../rules/run { Outcome }
import ../voyage
import ../wording { clock }

pub view Title() {
  live next = logbook.first_unpaddled_leg else Leg.night

  <div class="title">
    <hgroup>
      <h1>"The Drums Say Left"</h1>
      <p>
        "You can't see through the fog. The drummers on the banks can see you, or at least where you were a few moments ago."
      </p>
    </hgroup>
    <button class="primary start" autofocus on.click={voyage.choose(@next)}>
      if @next == :dawn { "Learn the drums" } else { "On to {@next.title}" }
    </button>
    <small>"Best with sound on. There are captions too."</small>
    <nav aria-label="Legs of the river">
      for leg in Leg.all {
        <button class="plain" aria-label={leg.title} on.click={voyage.choose(leg)}>
          <span class="hour at-{leg.name}">{leg.name}</span>
          <b>{leg.title}</b>
          <small class="muted">
            if logbook.best(leg) is some(best) {
              "Best: {best.pots.with_noun("pot", "pots")} in {clock(best.seconds)}"
            } else {
              "Not yet paddled"
            }
          </small>
        </button>
      }
    </nav>
    <FloodCard/>
  </div>
}

view FloodCard() {
  <section class="flood" aria-label="The Flood">
    <div>
      <b>"The Flood"</b>
      <small class="muted">
        if logbook.ledger.best is some(best) {
          "Best: {in_words(best)}"
        } else {
          "Five reaches to the sea, with five pots for them all"
        }
      </small>
    </div>
    if logbook.ledger.unfinished() is some(run) {
      <button class="primary" on.click={voyage.open_flood(run.flood)}>
        "Continue flood {run.flood}, reach {run.reach()}, with {run.pots.with_noun("pot", "pots")}"
      </button>
    }
    <button on.click={voyage.choose_flood()}>"Start a new flood"</button>
  </section>
}

fn in_words(best: Outcome) -> Text {
  if best.reaches == reach_count {
    "the sea, with {best.pots.with_noun("pot", "pots")} in {clock(best.seconds)}"
  } else {
    "{best.reaches.with_noun("reach", "reaches")} in {clock(best.seconds)}"
  }
}
