// What the paddlers have to show of the flood. The tests try some of it, and slow/ tries it all.
import ../rules/canoe { Pace, tick_ms }
import ../rules/crest { seconds_allowed }
import ../rules/flood { Flood, Reach, reach_river }
import ../rules/hazards { Lane, lanes, meter, middle_lane }
import ../rules/passage { Obstacle, Spacing, Survey, obstacles, spacings }
import ../rules/river { River, Stretch }
import ../rules/trip { Trip }
import ./paddlers { Careful, paddle_carefully, paddle_literally }

pub const slowest_reaction_ticks = 1500 / tick_ms

// The most that a passage may take beyond drifting down it, if it has a hippo to wait for.
const hippo_delay_ticks = 11_000 / tick_ms

// Getting under way takes 20 ticks more than drifting would, and one is allowed for rounding.
const starting_delay_ticks = 21

pub type Fault =
  | hazard_count
  | no_animal
  | too_little_time
  | careful_hit
  | careful_slow
  | careful_hurried
  | no_two_strokes
  | too_easy

// What's wrong with a reach, by the measures that README.md gives.
pub fn fault_of(flood: Flood, reach: Reach) -> Fault? {
  river = reach_river(flood, reach)
  if Set.of(river.hazards.map(hazard => hazard.along)).size != 4 + reach { return :hazard_count }
  if river.hazards.all(hazard => hazard.danger is :rock(_)) { return :no_animal }

  // Given that each passage is fair, this shows that at any reaction she's never behind. So she
  // hears no "hurry" by itself, just as in the passages' trials, which have no crest.
  hippos = river.hazards.count(hazard => hazard.danger == :hippo)
  most_ticks = starting_delay_ticks + river.length / Pace.drift.speed + hippos * hippo_delay_ticks
  if most_ticks * tick_ms > 1000 * seconds_allowed(river) { return :too_little_time }

  careful = paddle_carefully(Trip(river, has_crest: true), 1000 / tick_ms)
  if careful.mishaps != [] { return :careful_hit }
  if careful.ticks > most_ticks { return :careful_slow }
  heard = careful.gossip.delivered.map(news => news.message.words())
  if heard.has([:hurry]) { return :careful_hurried }
  if not heard.has([:rock, :left, :left]) and not heard.has([:rock, :right, :right]) {
    return :no_two_strokes
  }

  literal = paddle_literally(Trip(river, has_crest: true), 1000 / tick_ms)
  rocks_hit = literal.mishaps.count(mishap => mishap.hazard.danger is :rock(_))
  if rocks_hit < (if reach < 3 { 1 } else { 2 }) { :too_easy } else { none }
}

pub fn all_passages() -> List<(Obstacle, Spacing)> {
  Stretch.all
    .flat_map(stretch => lanes.flat_map(from => obstacles(stretch, from)))
    .flat_map(obstacle => spacings(obstacle.stretch).map(spacing => (obstacle, spacing)))
}

// Whether the careful paddler gets through a passage unharmed and in time all the way, and leaves
// it as she came in. A tick covers 80 mm, so `offset` moves the passage to each place between two
// ticks.
pub fn is_fair(obstacle: Obstacle, spacing: Spacing, reaction_ticks: Int, offset: Int) -> Bool {
  var survey = Survey(List.filled(4, "Omu"))
  survey.add_passage(obstacle, spacing)
  river = moved_down(survey.finish(), offset)
  (entry, exit) = (river.drums[1].along, river.drums[river.drums.size - 2].along)

  var trip = Trip(river), paddler = Careful { reaction_ticks, lane: obstacle.from }
  for _ in 0..(obstacle.from - middle_lane).abs() {
    _ = trip.stroke(if obstacle.from < middle_lane { :left } else { :right })
  }

  while trip.canoe.along < entry { paddler.tick(edit trip) }
  if not is_calm(trip, paddler, obstacle.from) { return false }
  delay_ticks = if obstacle.stretch == :hippo { hippo_delay_ticks } else { 0 }
  deadline = trip.ticks + (exit - entry) / Pace.drift.speed + delay_ticks
  most_lag = lag(trip) + delay_ticks * Pace.drift.speed
  while trip.canoe.along < exit and trip.ticks < deadline {
    paddler.tick(edit trip)
    if lag(trip) > most_lag { return false }
  }

  trip.canoe.along >= exit and trip.mishaps == [] and is_calm(trip, paddler, obstacle.way_through())
}

// How far the canoe trails one that has drifted all the way.
fn lag(trip: Trip) -> Int { trip.ticks * Pace.drift.speed - trip.canoe.along }

fn moved_down(take river: River, millimeters: Int) -> River {
  river.length += millimeters
  for edit hazard in river.hazards { hazard.along += millimeters }
  for edit current in river.currents { current.along += millimeters }
  for edit drum in river.drums { drum.along += millimeters }
  river
}

// She's drifting down that lane, and has acted on all the news. The last was "clear", so the drums
// have nothing to say, and it was long enough ago that they're rested.
fn is_calm(trip: Trip, paddler: Careful, lane: Lane) -> Bool {
  news = trip.gossip.delivered.last() else return false
  trip.gossip.in_the_air is none
    and news.message.words() == [:clear]
    and trip.ticks >= news.heard_at_tick + 400 / tick_ms
    and paddler.messages_heeded == trip.gossip.delivered.size
    and trip.ticks >= paddler.swept_at + paddler.reaction_ticks
    and (paddler.pace, paddler.lane) == (Pace.drift, lane)
    and (trip.canoe.speed, trip.canoe.bound_for) == (Pace.drift.speed, lane)
    and not trip.canoe.is_crossing()
}
