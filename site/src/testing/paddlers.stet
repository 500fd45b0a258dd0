// The simulated paddlers who measure a river. The page doesn't use them.
import random { Rng }
import ../rules/canoe { Pace }
import ../rules/hazards { middle_lane }
import ../rules/phrases { Phrase }
import ../rules/river { Side }
import ../rules/trip { Event, Trip }

// She knows only what a player can: the words that reach her, how far she has moved sideways since
// the lookout's call, and whether a current has just moved her.
pub data Careful {
  reaction_ticks: Int,
  pace: Pace = :drift,
  lane: Int = middle_lane,
  messages_heeded: Int = 0,
  swept_at: Int = 0,
}

pub fn Careful.tick(edit self, edit trip: Trip) {
  if trip.tick(@pace).any(event => event is :swept(_)) { @swept_at = trip.ticks }
  if trip.gossip.delivered.get(@messages_heeded) is some(news)
      and trip.ticks >= news.heard_at_tick + @reaction_ticks {
    @messages_heeded += 1
    words = news.message.words()
    @pace = pace_for(words)
    strokes = words.count(word => word == :right) - words.count(word => word == :left)
    @lane = news.message.seen.position.lane + strokes
  }

  if @lane != trip.canoe.bound_for and trip.ticks >= @swept_at + @reaction_ticks {
    _ = trip.stroke(if @lane < trip.canoe.bound_for { :left } else { :right })
  }
}

pub fn paddle_carefully(take trip: Trip, reaction_ticks: Int) -> Trip {
  var paddler = Careful { reaction_ticks }
  while not trip.has_landed() { paddler.tick(edit trip) }
  trip
}

// This is the careful paddler, taking the jetty's advice: she stops obeying a "hurry" by itself
// once she has reacted to the next call.
pub fn paddle_as_advised(take trip: Trip, reaction_ticks: Int) -> Trip {
  var paddler = Careful { reaction_ticks }
  while not trip.has_landed() {
    paddler.tick(edit trip)
    latest = trip.gossip.delivered.get(paddler.messages_heeded - 1) else continue
    next = trip.gossip.delivered.get(paddler.messages_heeded)?.message
      else trip.gossip.in_the_air
      else continue
    if latest.message.words() == [:hurry] and trip.ticks >= next.seen_at_tick + reaction_ticks {
      paddler.pace = :drift
    }
  }

  trip
}

// She takes a message's strokes from wherever she is, and lets currents carry her.
pub fn paddle_literally(take trip: Trip, reaction_ticks: Int) -> Trip {
  var pace = Pace.drift, messages_heeded = 0
  while not trip.has_landed() {
    _ = trip.tick(pace)
    news = trip.gossip.delivered.get(messages_heeded) else continue
    if trip.ticks < news.heard_at_tick + reaction_ticks { continue }
    messages_heeded += 1
    words = news.message.words()
    pace = pace_for(words)
    for word in words {
      if word == :left { _ = trip.stroke(:left) }
      if word == :right { _ = trip.stroke(:right) }
    }
  }

  trip
}

fn pace_for(words: [Phrase]) -> Pace {
  if words.has(:hurry) { :hurry } else if words.has(:wait) { :wait } else { :drift }
}

// She heeds nothing, and now and then makes a stroke or changes her pace at random.
pub type Wild { rng: Rng, pace: Pace = :drift }

pub fn Wild.new(seed: Int) -> Wild { Wild { rng: random.new(seed) } }

// Any stroke that she makes before the next tick, and her pace for it.
pub fn Wild.next_move(edit self) -> (Side?, Pace) {
  stroke: Side? = if @rng.chance(0.01) { Side.all[@rng.below(2)] } else { none }
  if @rng.chance(0.005) { @pace = Pace.all[@rng.below(3)] }
  (stroke, @pace)
}

pub fn Wild.tick(edit self, edit trip: Trip) -> List<Event> {
  (stroke, pace) = @next_move()
  if stroke is some(side) { _ = trip.stroke(side) }
  trip.tick(pace)
}
