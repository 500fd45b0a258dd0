// One trip down one river, a tick at a time.
import ./canoe { Canoe, Pace, tick_ms }
import ./crest { seconds_allowed }
import ./gossip { Gossip }
import ./hazards { Danger, Hazard, lane_width, meter }
import ./lookout { Sighting, look }
import ./message { Delivery, Message, Verdict }
import ./relay { Drumbeat }
import ./river { River, Side }

part trip_claims

pub const pots_aboard = 5

pub type Pots = Int where 0 <= it <= pots_aboard

const speed_of_a_crocodile = 104
const speed_that_calms_a_hippo = 30
const hippo_patience_ticks = 2500 / tick_ms
const ticks_between_waypoints = 5

// What there was to hear or feel in a tick. The lookout's call comes as part of a beat, so that the
// two can't drift apart.
pub type Event =
  | drumbeat(played: Drumbeat, has_call: Bool)
  | mishap(Danger)
  | swept(Side)
  | crocodile_missed
  | hippo_left
  | crest(takes_pot: Bool)

pub data Waypoint { along: Int, across: Int }
pub data Mishap { hazard: Hazard, across: Int }

// Only a flood has a crest, which comes when the time that's allowed runs out.
pub type Crest = absent | coming | met(Waypoint)

pub type Trip {
  pub readonly river: River,
  pub readonly pots_at_jetty: Pots,
  pub readonly crest: Crest,
  pub readonly hazards: List<Hazard>,
  pub readonly canoe: Canoe = Canoe(),
  pub readonly gossip: Gossip = Gossip(),
  pub readonly ticks: Int = 0,
  pub readonly route: List<Waypoint> = [],
  pub readonly mishaps: List<Mishap> = [],
  ticks_held_for_hippo: Int = 0,
}
  claim @ticks >= 0
  // The hazards are the river's own, without any hippo that has waded off.
  claim every hazard in @hazards { @river.hazards.has(hazard) }
  claim every hazard in @river.hazards { hazard.danger == :hippo or @hazards.has(hazard) }
  // A message that's in the air never has more than 0.4 seconds to wait for its next beat.
  claim if @gossip.in_the_air is not none { @gossip.is_due(@ticks + 400 / tick_ms) }
  // Between messages, the drums rest for no longer than the river allows.
  claim @gossip.is_due(@ticks + max(400, @river.rest_ms) / tick_ms)

pub fn Trip.new(take river: River, pots: Pots = pots_aboard, has_crest: Bool = false) -> Trip {
  claim result.river == old river and result.hazards == old river.hazards
  claim result.gossip.played() == []
  claim result.pots() == pots and result.ticks == 0
  claim result.crest == if has_crest { Crest.coming } else { :absent }

  crest: Crest = if has_crest { :coming } else { :absent }
  Trip { hazards: river.hazards, river, pots_at_jetty: pots, crest }
}

pub fn Trip.has_landed(self) -> Bool { @canoe.along >= @river.length }

// Each mishap breaks a pot, and the crest takes one, for as long as there are any.
pub fn Trip.pots(self) -> Pots {
  max(0, @pots_at_jetty - @mishaps.size - (if @crest is :met(_) { 1 } else { 0 }))
}

// This is rounded down, as a clock shows it. score.stet says how a landing's time is counted.
pub fn Trip.seconds(self) -> Int { @ticks * tick_ms / 1000 }

// This reaches 0 just as the crest comes.
pub fn Trip.seconds_left(self) -> Int { max(0, seconds_allowed(@river) - @seconds()) }

// Whether the crest would catch the canoe if it drifted the rest of the way.
pub fn Trip.is_behind(self) -> Bool {
  // It drifts at 4 meters a second. Nothing is rounded, and equal isn't behind.
  spec ms_left = 1000 * seconds_allowed(@river) - @ticks * tick_ms
  claim result
    == (@crest == :coming and 1000 * (@river.length - @canoe.along) > 4 * meter * ms_left)

  ticks_left = 1000 * seconds_allowed(@river) / tick_ms - @ticks
  @crest == :coming and @river.length - @canoe.along > Pace.drift.speed * ticks_left
}

// Whether the hazard can be seen from the canoe, fog allowing.
pub fn Trip.shows(self, hazard: Hazard) -> Bool {
  not @river.has_sunken_rocks or hazard.danger is not :rock(_) or hazard.along <= @canoe.along
}

pub fn Trip.verdict_on(self, news: Delivery) -> Verdict { news.verdict(@hazards) }

// The index of the latest waypoint in the route, as it stood after that many ticks.
pub fn waypoint_at(ticks: Int) -> Int { (ticks - 1) / ticks_between_waypoints }

pub fn Trip.stroke(edit self, side: Side) -> Bool {
  claim identical(self, Trip { ..old self, canoe: @canoe })
  claim result == (0 <= old @canoe.bound_for + side.sign <= 4 and old @canoe.dazed_ticks <= 0)
  claim @canoe.bound_for == old @canoe.bound_for + (if result { side.sign } else { 0 })

  @canoe.veer(side)
}

// What a lookout would see if she looked now.
pub fn Trip.sighting(self) -> Sighting {
  claim result.position == @canoe.position() and result.is_behind == @is_behind()
  claim every hazard: Hazard {
    result.hazards.has(hazard)
      == (@hazards.has(hazard) and 0 < hazard.along - @canoe.along <= @river.sight)
  }

  look(@canoe.position(), @hazards, @river.sight, @is_behind())
}

// trip_claims.stet spells out the rules that these claims name, in the same order.
pub fn Trip.tick(edit self, pace: Pace) -> List<Event> {
  // The clock and the lookouts.
  claim time_passes(old self, self)
  claim message_keeps_its_sighting(old self, self)
  claim only_first_beat_has_call(old self, self, result)
  claim danger_is_reported(old self, self)
  claim open_water_is_reported_once(old self, self)
  claim nobody_is_hurried_for_nothing(old self, self)

  // The drums.
  claim relayed_beats_are_sounded(old self, self, result)
  claim due_beat_is_played(old self, self, result)
  claim message_ends_only_by_delivery(old self, self)
  claim message_moves_only_nearer(self, result)

  // The river, its hippos, the crest and the pots.
  claim @river == old @river
  claim only_a_hippo_leaves(old self, self, result)
  claim crest_comes_when_time_is_up(old self, self)
  claim each_loss_costs_one_pot(old self, self)

  if @has_landed() { return [] }
  var events = @paddle(pace)
  now = @sighting()
  was_quiet = @gossip.in_the_air is none

  // Halfway through a stroke, it wouldn't be clear which lane her advice counts from.
  if not @canoe.is_crossing() { @gossip.spot(@river, now, @ticks) }
  if @gossip.play(@river, now, @ticks) is some(drumbeat) {
    events.push(:drumbeat(drumbeat, has_call: was_quiet))
  }

  events
}

fn Trip.paddle(edit self, pace: Pace) -> List<Event> {
  from = @canoe.along
  @canoe.glide(pace)
  if @ticks % ticks_between_waypoints == 0 or @has_landed() {
    @route.push(Waypoint { along: @canoe.along, across: @canoe.across })
  }

  @ticks += 1
  var events = List<Event>()
  if @meet_current(from) is some(event) { events.push(event) }
  if @meet_hazard(from) is some(event) { events.push(event) }
  if @hold_for_hippo() is some(event) { events.push(event) }
  if @meet_crest() is some(event) { events.push(event) }
  events
}

fn Trip.meet_crest(edit self) -> Event? {
  // It doesn't move the canoe or disturb a message.
  claim identical(self, Trip { ..old self, crest: @crest })
  claim if @crest == old @crest { result is none } else { result == :crest(old @pots() > 0) }

  if @crest != :coming or @has_landed() or @seconds_left() > 0 { return none }
  takes_pot = @pots() > 0
  @crest = :met(Waypoint { along: @canoe.along, across: @canoe.across })
  :crest(takes_pot)
}

fn Trip.meet_current(edit self, from: Int) -> Event? {
  current = try @river.currents.first_where(current => from < current.along <= @canoe.along)
  if @canoe.veer(current.toward) { :swept(current.toward) } else { none }
}

// No lookout sees this. It's the hazards that the bow has reached since `from`, put as a Sighting
// so that her own rules decide which of them is hit, and which gap the canoe is washed to.
fn Trip.hazards_reached(self, from: Int) -> Sighting {
  Sighting {
    position: @canoe.position(),
    hazards: @hazards.filter(hazard => from < hazard.along <= @canoe.along),
    is_behind: false,
  }
}

fn Trip.meet_hazard(edit self, from: Int) -> Event? {
  reached = @hazards_reached(from)
  hazard = try reached.most_urgent()
  if hazard.danger == :crocodile and @canoe.speed > speed_of_a_crocodile {
    return :crocodile_missed
  }

  @mishaps.push(Mishap { hazard, across: @canoe.across })
  @canoe.knock(reached.way_through() else reached.position.lane)
  :mishap(hazard.danger)
}

fn Trip.hold_for_hippo(edit self) -> Event? {
  if @canoe.speed > speed_that_calms_a_hippo or @canoe.is_dazed() {
    @ticks_held_for_hippo = 0
    return none
  }

  hippo = try @sighting().hazards.first_where(hazard => hazard.danger == :hippo)
  @ticks_held_for_hippo += 1
  if @ticks_held_for_hippo < hippo_patience_ticks { return none }

  @ticks_held_for_hippo = 0
  @hazards.retain(hazard => hazard != hippo)
  :hippo_left
}
