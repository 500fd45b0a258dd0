// The end of a leg or a reach: how it went, and a map of it.
import ../rules/legs { Leg }
import ../rules/run { Run }
import ../rules/score { leg_score }
import ../rules/trip { Trip, pots_aboard }
import ../voyage
import ../wording { clock, reach_title }
import ./map_and_gossip { MapAndGossip }
import ./unsaved { Unsaved }

table greeting(pots: Int) -> Str {
  5     => "Not a drop spilled."
  3..=4 => "Most of the honey made it."
  1..=2 => "They heard you coming. Every bump."
  else  => "No honey, but what a story."
}

pub view Landing(leg: Leg, trip: Trip) {
  score = leg_score(trip)

  <Account trip={trip} place={leg.landing} seconds={score.seconds} heading={greeting(score.pots)}>
    <button class="ghost" on.click={voyage.leave()}>"All legs"</button>
    <button on.click={voyage.choose(leg)}>"Again, with new rocks"</button>
    if leg.next() is some(next) {
      <button class="primary" on.click={voyage.choose(next)}>"On to {next.title}"</button>
    } else {
      <button class="primary" on.click={voyage.choose_flood()}>"On to The Flood"</button>
    }
  </Account>
}

pub view ReachLanding(run: Run, trip: Trip) {
  landing = run.landings.last() else return
  pots_before = run.landings.get(run.landings.size - 2)?.pots else pots_aboard

  <Account
    trip={trip}
    place={reach_title(run.landings.size)}
    seconds={landing.seconds}
    heading={
      if landing.pots == pots_before { greeting(pots_aboard) } else { "The flood took its share." }
    }
  >
    <button class="ghost" on.click={voyage.leave()}>"All legs"</button>
    <button class="primary" on.click={voyage.open_flood(run.flood)}>
      "On to reach {run.reach()}"
    </button>
  </Account>
}

// The children are the ways on from here.
view Account(trip: Trip, place: Str, seconds: Int, heading: Str, children: view()) {
  <article class="sheet">
    <header>
      <div>
        <p class="kicker">"{place} · {trip.pots()} of {pots_aboard} pots · {clock(seconds)}"</p>
        <h1 tabindex="-1" autofocus>{heading}</h1>
        <Unsaved/>
      </div>
      children()
    </header>
    <MapAndGossip trip={trip}/>
  </article>
}
