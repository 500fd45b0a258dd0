// What's proved of each tick of a trip. Each rule compares the trip `before` the tick with the trip
// `after` it, and with the `events` that it gave out. None of this is built into the page.
part of trip

// The clock and the lookouts.

// Until the landing, each tick moves the clock on.
spec fn time_passes(before: Trip, after: Trip) -> Bool {
  if not before.has_landed() { after.ticks == before.ticks + 1 }
}

// A message begins with the canoe's true position at that moment, and keeps it to the end.
spec fn message_keeps_its_sighting(before: Trip, after: Trip) -> Bool {
  if after.gossip.in_the_air is some(message) {
    if before.gossip.in_the_air is some(earlier) {
      message.seen == earlier.seen and message.seen_at_tick == earlier.seen_at_tick
    } else {
      message.seen == after.sighting()
        and message.seen.position == after.canoe.position()
        and message.seen_at_tick == after.ticks
    }
  }
}

// A message begins with one beat, which has the lookout's call. No other beat has one.
spec fn only_first_beat_has_call(before: Trip, after: Trip, events: [Event]) -> Bool {
  if before.gossip.in_the_air is none and after.gossip.in_the_air is some(message) {
    message.relay.sent.first() is some(beat)
      and beats_with_calls(events) == [Drumbeat { drum: message.drum(), beat }]
      and message.relay.played() == beats_with_calls(events)
  } else {
    beats_with_calls(events) == []
  }
}

spec fn beats_with_calls(events: [Event]) -> [Drumbeat] {
  events.flat_map(event => if event is :drumbeat(beat, true) { [beat] } else { [] })
}

// The next lookout downstream speaks only when she may, and always does then if there's danger.
spec fn danger_is_reported(before: Trip, after: Trip) -> Bool {
  if not before.has_landed() and before.gossip.in_the_air is none {
    if after.gossip.in_the_air is some(message) {
      may_speak(before, after) and message.drum() == after.river.lookout_for(after.canoe.along)
    } else {
      not may_speak(before, after) or after.sighting().most_urgent() is none
    }
  }
}

// The drums are rested, and the canoe is holding a line in watched water, and isn't about to land.
spec fn may_speak(before: Trip, after: Trip) -> Bool {
  before.gossip.is_due(after.ticks)
    and after.canoe.across == after.canoe.bound_for * lane_width
    and after.river.lookout_for(after.canoe.along) is not none
    and after.river.length - after.canoe.along >= 10 * meter
}

// With no danger, she speaks just if "hurry" or "clear" wouldn't repeat the last message.
spec fn open_water_is_reported_once(before: Trip, after: Trip) -> Bool {
  if not before.has_landed()
      and before.gossip.in_the_air is none
      and may_speak(before, after)
      and after.sighting().most_urgent() is none {
    (after.gossip.in_the_air is none)
      == before.gossip.has_just_said(if after.is_behind() { :hurry } else { :clear })
  }
}

// She says "hurry" by itself only to a canoe that's behind.
spec fn nobody_is_hurried_for_nothing(before: Trip, after: Trip) -> Bool {
  if before.gossip.in_the_air is none and after.gossip.in_the_air is some(message) {
    message.seen.report() != [:hurry] or after.is_behind()
  }
}

// The drums.

// The beats that go out to be sounded are just those that the relays gain, on the same drums.
spec fn relayed_beats_are_sounded(before: Trip, after: Trip, events: [Event]) -> Bool {
  after.gossip.played() == before.gossip.played() + drumbeats(events)
}

spec fn drumbeats(events: [Event]) -> [Drumbeat] {
  events.flat_map(event => if event is :drumbeat(beat, _) { [beat] } else { [] })
}

// Until the landing, each beat that falls due is played, and nothing changes in between.
spec fn due_beat_is_played(before: Trip, after: Trip, events: [Event]) -> Bool {
  if not before.has_landed() and before.gossip.in_the_air is some(earlier) {
    if before.gossip.is_due(after.ticks) {
      drumbeats(events).size == 1
        and if after.gossip.in_the_air is some(message) {
          0 <= message.beats_left() < earlier.beats_left()
        }
    } else {
      identical(after.gossip, before.gossip)
    }
  }
}

// A message leaves the air only by being delivered, and nothing else is delivered.
spec fn message_ends_only_by_delivery(before: Trip, after: Trip) -> Bool {
  if before.gossip.in_the_air is some(message) and after.gossip.in_the_air is none {
    after.gossip.delivered.last() is some(news)
      and after.gossip.delivered == before.gossip.delivered + [news]
      and after.is_arrival_of(message, news)
  } else {
    after.gossip.delivered == before.gossip.delivered
  }
}

// Whether `news` is that message arriving now, from a drum whose neighbor upstream is no nearer.
spec fn Trip.is_arrival_of(self, message: Message, news: Delivery) -> Bool {
  news.message.seen == message.seen
    and news.message.seen_at_tick == message.seen_at_tick
    and news.heard_at_tick == @ticks
    and news.truth == @sighting()
    and not @has_nearer_neighbor(news.message.drum())
}

// A drummer who has just finished passes the message on only if that brings it nearer.
spec fn message_moves_only_nearer(after: Trip, events: [Event]) -> Bool {
  if drumbeats(events).size > 0 and after.gossip.in_the_air is some(message) {
    not message.relay.is_told() or after.has_nearer_neighbor(message.drum())
  }
}

// Whether the drum has a neighbor upstream that's nearer to the canoe.
spec fn Trip.has_nearer_neighbor(self, drum: Size) -> Bool {
  drum > 0 and @canoe.along - @river.drums[drum - 1].along < @river.drums[drum].along - @canoe.along
}

// The river, its hippos, the crest and the pots.

// A hazard goes only when the paddler is told that a hippo has left, and none comes back.
spec fn only_a_hippo_leaves(before: Trip, after: Trip, events: [Event]) -> Bool {
  if events.has(:hippo_left) {
    any hippo in before.hazards {
      hippo.danger == :hippo and after.hazards == before.hazards.filter(hazard => hazard != hippo)
    }
  } else {
    after.hazards == before.hazards
  }
}

// The crest comes just when the time is up and the canoe hasn't landed, and never comes again.
spec fn crest_comes_when_time_is_up(before: Trip, after: Trip) -> Bool {
  if before.crest == :coming
      and not after.has_landed()
      and after.ticks * tick_ms >= 1000 * seconds_allowed(after.river) {
    after.crest == :met(Waypoint { along: after.canoe.along, across: after.canoe.across })
  } else {
    after.crest == before.crest
  }
}

// No pot comes back, and none goes but the one for each mishap and the one for the crest.
spec fn each_loss_costs_one_pot(before: Trip, after: Trip) -> Bool {
  bumps = after.mishaps.size - before.mishaps.size
  losses = bumps + (if after.crest == before.crest { 0 } else { 1 })
  losses >= 0 and after.pots() == max(0, before.pots() - losses)
}
