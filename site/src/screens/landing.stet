// The end of a leg: how it went, and a map of it.
import extra/zoomable { Zoomable }
import ../map/chart { Chart }
import ../map/talk { Talk }
import ../map/terrain { Terrain }
import ../rules/legs { Leg }
import ../rules/trip { Trip, pots_aboard }
import ../voyage
import ../wording { clock }
import ./gossip_list { GossipList }

table greeting(pots: Int) -> Str {
  5     => "Not a drop spilled."
  3..=4 => "Most of the honey made it."
  1..=2 => "They heard you coming. Every bump."
  else  => "No honey, but what a story."
}

pub view Landing(leg: Leg, trip: Trip) {
  // News that went wrong makes the best story, so the map opens on the first of that.
  var chosen: Int = trip.gossip.delivered.find_where(news => news.verdict() != :good) else 0
  live chart = Chart { river_length: trip.river.length }

  <article class="sheet">
    <header>
      <div>
        <p class="kicker">
          "{leg.landing} · {trip.pots()} of {pots_aboard} pots · {clock(trip.seconds())}"
        </p>
        <h1 tabindex="-1" autofocus>{greeting(trip.pots())}</h1>
      </div>
      <button class="ghost" on.click={voyage.leave()}>"All legs"</button>
      <button on.click={voyage.choose(leg)}>"Paddle it again"</button>
      if leg.next() is some(next) {
        <button class="primary" on.click={voyage.choose(next)}>"On to {next.title}"</button>
      }
    </header>
    <div class="map">
      <Zoomable label="Map of your trip">
        <svg viewBox="0 0 1200 388" role="img" aria-label="The river, with your route down it">
          <Terrain trip={trip} chart={@chart}/>
          <Talk trip={trip} chart={@chart} chosen={@chosen} on.choose={@chosen = value}/>
        </svg>
      </Zoomable>
    </div>
    <Legend/>
    <GossipList trip={trip} chosen={@chosen} on.choose={@chosen = value}/>
  </article>
}

view Legend() {
  <ul class="legend" aria-label="Key to the map">
    <li><i class="key-route"></i>"your route"</li>
    <li><i class="key-stretch news-good"></i>"paddled while news was on its way"</li>
    <li><i class="key-seen"></i>"where she saw you"</li>
    <li><i class="key-hops"></i>"drum to drum"</li>
    <li><i class="key-heard"></i>"where you heard it"</li>
  </ul>
}
