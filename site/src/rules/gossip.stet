// When the drums speak. They take turns, so there's only ever one message in the air.
import ./canoe { tick_ms }
import ./hazards { meter }
import ./lookout { Sighting }
import ./message { Delivery, Message }
import ./phrases { Beat, Phrase, decode, encode }
import ./relay { Drumbeat }
import ./river { River }

pub const beat_ms = 200

const beat_ticks = beat_ms / tick_ms

// Nobody starts a message this close to the landing, where it would be cut short.
const hailing_distance = 10 * meter

pub type Gossip {
  pub readonly in_the_air: Message? = none,
  pub readonly delivered: List<Delivery> = [],
  quiet_until_tick: Int = 2 * beat_ticks,
}
  // Nobody is ever handed half a message.
  claim every news in @delivered { news.message.relay.is_told() }
  // A message doesn't stay in the air once it has nowhere to go.
  claim if @in_the_air is some(message) { message.beats_left() > 0 }

pub fn Gossip.new() -> Gossip { Gossip {} }

// Every beat of every message so far, in order.
pub spec fn Gossip.played(self) -> [Drumbeat] {
  finished = @delivered.flat_map(news => news.message.relay.played())
  if @in_the_air is some(message) { finished + message.relay.played() } else { finished }
}

pub spec fn Gossip.is_due(self, tick: Int) -> Bool { tick >= @quiet_until_tick }

// Whether the last message was that phrase by itself.
pub spec fn Gossip.has_just_said(self, phrase: Phrase) -> Bool {
  @delivered.last() is some(news) and news.message.seen.report() == [phrase]
}

// How many beats' time follows these beats. A drummer rests for one at the end of each phrase.
pub fn beats_until_next(played: [Beat]) -> Int {
  if encode(decode(played)).size == played.size { 2 } else { 1 }
}

// If the drums are free, the lookout for this water starts a message. She repeats only a warning.
pub fn Gossip.spot(edit self, river: River, now: Sighting, tick: Int) {
  claim @played() == old @played()
  claim if old @in_the_air is none and @in_the_air is some(message) {
    message.seen == now
      and message.drum() == river.lookout_for(now.position.along)
      and message.relay.current.beats.size == 0
      and message.relay.sent.size > 1
  }

  if @in_the_air is not none or tick < @quiet_until_tick { return }
  if now.most_urgent() is none and @was_last_said(now) { return }
  if now.position.along > river.length - hailing_distance { return }
  lookout = river.lookout_for(now.position.along) else return
  @in_the_air = Message(now, tick, lookout)
}

// Whether the last message was the "clear" or the "hurry" that's wanted now, in open water.
fn Gossip.was_last_said(self, now: Sighting) -> Bool {
  @delivered.last() is some(last)
    and last.message.seen.most_urgent() is none
    and last.message.seen.is_behind == now.is_behind
}

// Plays a beat of the message that's in the air, if one is due.
pub fn Gossip.play(edit self, river: River, now: Sighting, tick: Int) -> Drumbeat? {
  claim @played() == if result is some(beat) { old @played() + [beat] } else { old @played() }

  // What's delivered is the message that was in the air, with the sighting that it began with.
  claim @delivered == old @delivered
    or (old @in_the_air is some(before)
      and @delivered.last() is some(news)
      and @delivered == old @delivered + [news]
      and news.message.seen == before.seen)

  if tick < @quiet_until_tick { return none }
  var message = try @in_the_air.take()
  beat = message.strike() else panic("a message in the air always has a beat to come")
  drum = message.drum()
  @quiet_until_tick = tick + beat_ticks * beats_until_next(message.relay.current.beats)
  if message.relay.is_told() and is_last_drum(river, drum, now.position.along) {
    // After a warning, the paddler gets a moment to act before anyone looks again.
    if message.seen.most_urgent() is not none { @quiet_until_tick = tick + river.rest_ms / tick_ms }
    @delivered.push(Delivery { message, heard_at_tick: tick, truth: now })
  } else {
    @in_the_air = message
  }

  Drumbeat { drum, beat }
}

// A message goes upstream for as long as that brings it nearer to the canoe.
fn is_last_drum(river: River, drum: Size, canoe_along: Int) -> Bool {
  drum == 0 or 2 * canoe_along >= river.drums[drum - 1].along + river.drums[drum].along
}
