// The end of a leg or a reach: how it went, and a map of it.
import extra/zoomable { Zoom, Zoomable }
import ../map/chart { Chart, map_width }
import ../map/talk { Talk }
import ../map/terrain { Terrain }
import ../rules/legs { Leg }
import ../rules/run { Run }
import ../rules/score { leg_score }
import ../rules/trip { Trip, pots_aboard }
import ../voyage
import ../wording { clock, reach_title }
import ./gossip_list { GossipList }
import ./unsaved { Unsaved }

table greeting(pots: Int) -> Str {
  5     => "Not a drop spilled."
  3..=4 => "Most of the honey made it."
  1..=2 => "They heard you coming. Every bump."
  else  => "No honey, but what a story."
}

pub view Landing(leg: Leg, trip: Trip) {
  score = leg_score(trip)

  <Account trip={trip} place={leg.landing} seconds={score.seconds} heading={greeting(score.pots)}>
    <button class="ghost" on.click={voyage.leave()}>"All legs"</button>
    <button on.click={voyage.choose(leg)}>"Again, with new rocks"</button>
    if leg.next() is some(next) {
      <button class="primary" on.click={voyage.choose(next)}>"On to {next.title}"</button>
    } else {
      <button class="primary" on.click={voyage.choose_flood()}>"On to The Flood"</button>
    }
  </Account>
}

pub view ReachLanding(run: Run, trip: Trip) {
  landing = run.landings.last() else return
  pots_before = run.landings.get(run.landings.size - 2)?.pots else pots_aboard

  <Account
    trip={trip}
    place={reach_title(run.landings.size)}
    seconds={landing.seconds}
    heading={
      if landing.pots == pots_before { greeting(pots_aboard) } else { "The flood took its share." }
    }
  >
    <button class="ghost" on.click={voyage.leave()}>"All legs"</button>
    <button class="primary" on.click={voyage.open_flood(run.flood)}>
      "On to reach {run.reach()}"
    </button>
  </Account>
}

// The children are the ways on from here.
view Account(trip: Trip, place: Str, seconds: Int, heading: Str, children: view()) {
  <article class="sheet">
    <header>
      <div>
        <p class="kicker">"{place} · {trip.pots()} of {pots_aboard} pots · {clock(seconds)}"</p>
        <h1 tabindex="-1" autofocus>{heading}</h1>
        <Unsaved/>
      </div>
      children()
    </header>
    <MapAndGossip trip={trip}/>
  </article>
}

pub view MapAndGossip(trip: Trip) {
  // News that went wrong makes the best story, so the map opens on the first of that.
  var chosen: Int = trip.gossip.delivered.find_where(news => trip.verdict_on(news) != :good) else 0

  // Choosing the same message again brings its row back, if the table has been scrolled.
  var times_chosen = 0

  fn choose(index: Int) {
    @chosen = index
    @times_chosen += 1
  }

  <TripMap trip={trip} chosen={@chosen} on.choose={choose(value)}/>
  <Legend/>
  <GossipList trip={trip} chosen={@chosen} times_chosen={@times_chosen} on.choose={choose(value)}/>
}

view TripMap(trip: Trip, chosen: Int, on.choose: Int) {
  // The whole river is too small to read on a phone, so there it opens on just a part.
  var zoom = Zoom.new(scale: if Window.matches_media("(max-width: 600px)") { 2.4 } else { 1.0 })
  live chart = Chart { river_length: trip.river.length }

  task keep_chosen_in_view {
    restart on chosen

    news = trip.gossip.delivered.get(chosen) else return
    x = @chart.position(news.truth.position).x / map_width
    margin = 0.5 / @zoom.scale
    @zoom = Zoom.new(scale: @zoom.scale, x: x.clamp(margin, 1.0 - margin))
  }

  <div class="map">
    <Zoomable label="Map of your trip" zoom={edit @zoom} fills={true}>
      <svg
        viewBox="0 0 {map_width} 388"
        role="img"
        aria-label="The river, with your route and the gossip"
      >
        <Terrain trip={trip} chart={@chart}/>
        <Talk trip={trip} chart={@chart} chosen={chosen} on.choose={on.choose(value)}/>
      </svg>
    </Zoomable>
  </div>
}

view Legend() {
  <ul class="legend" aria-label="Key to the map">
    <li><i class="key-route"></i>"your route"</li>
    <li><i class="key-stretch news-good"></i>"news on its way, which arrived good"</li>
    <li><i class="key-stretch news-stale"></i>"stale"</li>
    <li><i class="key-stretch news-late"></i>"late"</li>
    <li><i class="key-seen"></i>"where she saw you"</li>
    <li><i class="key-hops"></i>"drum to drum"</li>
    <li><i class="key-heard"></i>"where you heard it"</li>
  </ul>
}
