// Captions give a reader what a listener gets, and no sooner.
import icons { Icon }
import ../logbook
import ../rules/canoe { tick_ms }
import ../rules/hazards { meter }
import ../rules/message { Delivery, Message }
import ../rules/phrases { beats_of }
import ../rules/trip { Trip }
import ../wording { village_of }
import ./buttons { TapButton }
import ./notation { Beats, FaintBeats }

const earshot = 40 * meter
const lingering_ticks = 4000 / tick_ms

pub view CaptionsButton() {
  <TapButton
    aria-label="Captions"
    aria-pressed={logbook.shows_captions}
    on.tap={logbook.toggle_captions()}
  >
    <Icon name={if logbook.shows_captions { icons.captions } else { icons.captions_off }}/>
    <span>
      if logbook.shows_captions { "Captions on" } else { "Captions off" }
    </span>
  </TapButton>
}

pub view Captions(trip: Trip) {
  <div class="captions">
    <p class="in-the-air">
      if trip.gossip.in_the_air is some(message) { <InTheAir trip={trip} message={message}/> }
    </p>
    <div aria-live="assertive">
      if trip.gossip.delivered.last() is some(news)
          and trip.ticks < news.heard_at_tick + lingering_ticks {
        <Arrived key={news.heard_at_tick} trip={trip} news={news}/>
      }
    </div>
  </div>
}

view InTheAir(trip: Trip, message: Message) {
  drum = trip.river.drums[message.drum()]
  played = message.relay.current.beats

  if drum.along - trip.canoe.along > earshot {
    <span>"A drum, far off"</span>
    <FaintBeats count={played.size}/>
  } else {
    <span>"A drum, close by"</span>
    <Beats beats={played}/>
  }
}

view Arrived(trip: Trip, news: Delivery) {
  seconds = (trip.ticks - news.message.seen_at_tick) * tick_ms / 1000

  ticks_left = news.heard_at_tick + lingering_ticks - trip.ticks

  <div style.opacity="{min(100, 2 * ticks_left)}%">
    <p class="words">
      for i, phrase in news.message.words() key i {
        <span>
          <b>{phrase.name}</b> <span aria-hidden="true"><Beats beats={beats_of(phrase)}/></span>
        </span>
      }
    </p>
    <p class="age" aria-live="off">
      "as {village_of(news.message, trip.river)} saw you {seconds} s ago"
    </p>
  </div>
}
