// One trip down one river, a tick at a time.
import ./canoe { Canoe, Pace, tick_ms }
import ./crest { seconds_allowed }
import ./gossip { Gossip }
import ./hazards { Danger, Hazard, lane_width, meter }
import ./lookout { Sighting, look }
import ./message { Delivery, Message, Verdict }
import ./relay { Drumbeat }
import ./river { River, Side }

pub const pots_aboard = 5

pub type Pots = Int where 0 <= it <= pots_aboard

const speed_of_a_crocodile = 104
const speed_that_calms_a_hippo = 30
const hippo_patience_ticks = 2500 / tick_ms
const ticks_between_waypoints = 5

// What there was to hear or feel in a tick. The lookout's call comes as part of a beat, so that the
// two can't drift apart.
pub type Event =
  | drumbeat(played: Drumbeat, has_call: Bool)
  | mishap(Danger)
  | swept(Side)
  | crocodile_missed
  | hippo_left
  | crest(takes_pot: Bool)

spec fn drumbeats(events: [Event]) -> [Drumbeat] {
  events.flat_map(event => if event is :drumbeat(beat, _) { [beat] } else { [] })
}

spec fn beats_with_calls(events: [Event]) -> [Drumbeat] {
  events.flat_map(event => if event is :drumbeat(beat, true) { [beat] } else { [] })
}

pub data Waypoint { along: Int, across: Int }
pub data Mishap { hazard: Hazard, across: Int }

// Only a flood has a crest, which comes when the time that's allowed runs out.
pub type Crest = absent | coming | met(Waypoint)

pub type Trip {
  pub readonly river: River,
  pub readonly pots_at_jetty: Pots,
  pub readonly crest: Crest,
  pub readonly hazards: List<Hazard>,
  pub readonly canoe: Canoe = Canoe(),
  pub readonly gossip: Gossip = Gossip(),
  pub readonly ticks: Int = 0,
  pub readonly route: List<Waypoint> = [],
  pub readonly mishaps: List<Mishap> = [],
  ticks_held_for_hippo: Int = 0,
}
  claim @ticks >= 0
  // The hazards are the river's own, without any hippo that has waded off.
  claim every hazard in @hazards { @river.hazards.has(hazard) }
  claim every hazard in @river.hazards { hazard.danger == :hippo or @hazards.has(hazard) }
  // A message that's in the air never has more than 0.4 seconds to wait for its next beat.
  claim if @gossip.in_the_air is not none { @gossip.is_due(@ticks + 400 / tick_ms) }
  // Between messages, the drums rest for no longer than the river allows.
  claim @gossip.is_due(@ticks + max(400, @river.rest_ms) / tick_ms)

pub fn Trip.new(take river: River, pots: Pots = pots_aboard, has_crest: Bool = false) -> Trip {
  claim result.river == old river and result.hazards == old river.hazards
  claim result.gossip.played() == []
  claim result.pots() == pots and result.ticks == 0
  claim result.crest == if has_crest { Crest.coming } else { :absent }

  crest: Crest = if has_crest { :coming } else { :absent }
  Trip { hazards: river.hazards, river, pots_at_jetty: pots, crest }
}

pub fn Trip.has_landed(self) -> Bool { @canoe.along >= @river.length }

// Each mishap breaks a pot, and the crest takes one, for as long as there are any.
pub fn Trip.pots(self) -> Pots {
  max(0, @pots_at_jetty - @mishaps.size - (if @crest is :met(_) { 1 } else { 0 }))
}

pub fn Trip.seconds(self) -> Int { @ticks * tick_ms / 1000 }

// This reaches 0 just as the crest comes.
pub fn Trip.seconds_left(self) -> Int { max(0, seconds_allowed(@river) - @seconds()) }

// Whether the crest would catch the canoe if it drifted the rest of the way.
pub fn Trip.is_behind(self) -> Bool {
  // It drifts at 4 meters a second. Nothing is rounded, and equal isn't behind.
  spec ms_left = 1000 * seconds_allowed(@river) - @ticks * tick_ms
  claim result
    == (@crest == :coming and 1000 * (@river.length - @canoe.along) > 4 * meter * ms_left)

  ticks_left = 1000 * seconds_allowed(@river) / tick_ms - @ticks
  @crest == :coming and @river.length - @canoe.along > Pace.drift.speed * ticks_left
}

// Whether the hazard can be seen from the canoe, fog allowing.
pub fn Trip.shows(self, hazard: Hazard) -> Bool {
  not @river.has_sunken_rocks or hazard.danger is not :rock(_) or hazard.along <= @canoe.along
}

pub fn Trip.verdict_on(self, news: Delivery) -> Verdict { news.verdict(@hazards) }

// The index of the latest waypoint in the route, as it stood after that many ticks.
pub fn waypoint_at(ticks: Int) -> Int { (ticks - 1) / ticks_between_waypoints }

pub fn Trip.stroke(edit self, side: Side) -> Bool {
  claim identical(self, Trip { ..old self, canoe: @canoe })
  claim result == (0 <= old @canoe.bound_for + side.sign <= 4 and old @canoe.dazed_ticks <= 0)
  claim @canoe.bound_for == old @canoe.bound_for + (if result { side.sign } else { 0 })

  @canoe.veer(side)
}

// What a lookout would see if she looked now.
pub fn Trip.sighting(self) -> Sighting {
  claim result.position == @canoe.position() and result.is_behind == @is_behind()
  claim every hazard: Hazard {
    result.hazards.has(hazard)
      == (@hazards.has(hazard) and 0 < hazard.along - @canoe.along <= @river.sight)
  }

  Sighting { ..look(@canoe.position(), @hazards, @river.sight), is_behind: @is_behind() }
}

// Whether the drum has a neighbor upstream that's nearer to the canoe.
spec fn Trip.has_nearer_neighbor(self, drum: Size) -> Bool {
  drum > 0 and @canoe.along - @river.drums[drum - 1].along < @river.drums[drum].along - @canoe.along
}

// Whether `news` is that message arriving now, from a drum whose neighbor upstream is no nearer.
spec fn Trip.is_arrival_of(self, message: Message, news: Delivery) -> Bool {
  news.message.seen == message.seen
    and news.message.seen_at_tick == message.seen_at_tick
    and news.heard_at_tick == @ticks
    and news.truth == @sighting()
    and not @has_nearer_neighbor(news.message.drum())
}

// The canoe is holding a line in watched water, and isn't about to land.
spec fn Trip.can_be_reported(self) -> Bool {
  @canoe.across == @canoe.bound_for * lane_width
    and @river.lookout_for(@canoe.along) is not none
    and @river.length - @canoe.along >= 10 * meter
}

pub fn Trip.tick(edit self, pace: Pace) -> List<Event> {
  // The beats that go out to be sounded are just those that the relays gain, on the same drums.
  claim @gossip.played() == old @gossip.played() + drumbeats(result)

  // A message begins with the canoe's true position at that moment, and keeps it to the end.
  claim if @gossip.in_the_air is some(message) {
    if old @gossip.in_the_air is some(before) {
      message.seen == before.seen and message.seen_at_tick == before.seen_at_tick
    } else {
      message.seen == @sighting()
        and message.seen.position == @canoe.position()
        and message.seen_at_tick == @ticks
    }
  }

  // A message begins with one beat, which has the lookout's call. No other beat has one.
  claim if old @gossip.in_the_air is none and @gossip.in_the_air is some(message) {
    beats_with_calls(result) == [Drumbeat { drum: message.drum(), beat: message.relay.sent[0] }]
      and message.relay.played() == beats_with_calls(result)
  } else {
    beats_with_calls(result) == []
  }

  // The next lookout downstream speaks only when she may, and always does then if there's danger.
  claim if not old @has_landed() and old @gossip.in_the_air is none {
    may_speak = (old @gossip).is_due(@ticks) and @can_be_reported()
    if @gossip.in_the_air is some(message) {
      may_speak and message.drum() == @river.lookout_for(@canoe.along)
    } else {
      not may_speak or @sighting().most_urgent() is none
    }
  }

  // With no danger, she speaks just if "hurry" or "clear" wouldn't repeat the last message.
  claim if not old @has_landed()
      and old @gossip.in_the_air is none
      and (old @gossip).is_due(@ticks)
      and @can_be_reported()
      and @sighting().most_urgent() is none {
    (@gossip.in_the_air is none)
      == (old @gossip).has_just_said(if @is_behind() { :hurry } else { :clear })
  }

  // Nobody is hurried for nothing.
  claim if old @gossip.in_the_air is none and @gossip.in_the_air is some(message) {
    message.seen.report() != [:hurry] or @is_behind()
  }

  // Until the landing, time passes, and each beat that falls due is played.
  claim if not old @has_landed() { @ticks == old @ticks + 1 }
  claim if not old @has_landed() and old @gossip.in_the_air is some(before) {
    if (old @gossip).is_due(@ticks) {
      drumbeats(result).size == 1
        and if @gossip.in_the_air is some(message) {
          0 <= message.beats_left() < before.beats_left()
        }
    } else {
      identical(@gossip, old @gossip)
    }
  }

  // A message leaves the air only by being delivered, and nothing else is delivered.
  claim if old @gossip.in_the_air is some(before) and @gossip.in_the_air is none {
    @gossip.delivered.last() is some(news)
      and @gossip.delivered == old @gossip.delivered + [news]
      and @is_arrival_of(before, news)
  } else {
    @gossip.delivered == old @gossip.delivered
  }

  // A drummer who has just finished passes the message on only if that brings it nearer.
  claim if drumbeats(result).size > 0 and @gossip.in_the_air is some(message) {
    not message.relay.is_told() or @has_nearer_neighbor(message.drum())
  }

  // A hazard goes only when the paddler is told that a hippo has left, and none comes back.
  claim @river == old @river
  claim if result.has(:hippo_left) {
    any hippo in old @hazards {
      hippo.danger == :hippo and @hazards == (old @hazards).filter(hazard => hazard != hippo)
    }
  } else {
    @hazards == old @hazards
  }

  // The crest comes just when the time is up and the canoe hasn't landed, and never comes again.
  claim if old @crest == :coming
      and not @has_landed()
      and @ticks * tick_ms >= 1000 * seconds_allowed(@river) {
    @crest == :met(Waypoint { along: @canoe.along, across: @canoe.across })
  } else {
    @crest == old @crest
  }

  // No pot comes back, and none goes but the one for each mishap and the one for the crest.
  claim {
    losses = @mishaps.size - old @mishaps.size + (if @crest == old @crest { 0 } else { 1 })
    losses >= 0 and @pots() == max(0, old @pots() - losses)
  }

  if @has_landed() { return [] }
  var events = @paddle(pace)
  now = @sighting()
  was_quiet = @gossip.in_the_air is none

  // Halfway through a stroke, it wouldn't be clear which lane her advice counts from.
  if not @canoe.is_crossing() { @gossip.spot(@river, now, @ticks) }
  if @gossip.play(@river, now, @ticks) is some(drumbeat) {
    events.push(:drumbeat(drumbeat, has_call: was_quiet))
  }

  events
}

fn Trip.paddle(edit self, pace: Pace) -> List<Event> {
  from = @canoe.along
  @canoe.glide(pace)
  if @ticks % ticks_between_waypoints == 0 or @has_landed() {
    @route.push(Waypoint { along: @canoe.along, across: @canoe.across })
  }

  @ticks += 1
  var events = List<Event>()
  if @meet_current(from) is some(event) { events.push(event) }
  if @meet_hazard(from) is some(event) { events.push(event) }
  if @hold_for_hippo() is some(event) { events.push(event) }
  if @meet_crest() is some(event) { events.push(event) }
  events
}

fn Trip.meet_crest(edit self) -> Event? {
  // It doesn't move the canoe or disturb a message.
  claim identical(self, Trip { ..old self, crest: @crest })
  claim if @crest == old @crest { result is none } else { result == :crest(old @pots() > 0) }

  if @crest != :coming or @has_landed() or @seconds_left() > 0 { return none }
  takes_pot = @pots() > 0
  @crest = :met(Waypoint { along: @canoe.along, across: @canoe.across })
  :crest(takes_pot)
}

fn Trip.meet_current(edit self, from: Int) -> Event? {
  current = try @river.currents.first_where(current => from < current.along <= @canoe.along)
  if @canoe.veer(current.toward) { :swept(current.toward) } else { none }
}

fn Trip.meet_hazard(edit self, from: Int) -> Event? {
  reached = Sighting {
    position: @canoe.position(),
    hazards: @hazards.filter(hazard => from < hazard.along <= @canoe.along),
  }

  hazard = try reached.most_urgent()
  if hazard.danger == :crocodile and @canoe.speed > speed_of_a_crocodile {
    return :crocodile_missed
  }

  @mishaps.push(Mishap { hazard, across: @canoe.across })
  @canoe.knock(reached.way_through() else reached.position.lane)
  :mishap(hazard.danger)
}

fn Trip.hold_for_hippo(edit self) -> Event? {
  if @canoe.speed > speed_that_calms_a_hippo or @canoe.is_dazed() {
    @ticks_held_for_hippo = 0
    return none
  }

  hippo = try @sighting().hazards.first_where(hazard => hazard.danger == :hippo)
  @ticks_held_for_hippo += 1
  if @ticks_held_for_hippo < hippo_patience_ticks { return none }

  @ticks_held_for_hippo = 0
  @hazards.retain(hazard => hazard != hippo)
  :hippo_left
}
