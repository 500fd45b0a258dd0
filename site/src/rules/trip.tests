import ../testing/paddlers { Wild }
import ../testing/trips { paddle_for }
import ./flood { reach_river }
import ./hazards { meter }
import ./legs { Leg, leg_river }
import ./phrases { Phrase, encode }
import ./river { Current }

// A river of 60 meters, with the dangers halfway down it.
fn trip_past(dangers: [Danger]) -> Trip {
  hazards = dangers.map(danger => Hazard { along: 30 * meter, danger })
  Trip(River { length: 60 * meter, sight: 20 * meter, hazards })
}

test "a canoe drifts at four meters a second, and the clock stops at the landing" {
  var trip = trip_past([])
  expect paddle_for(edit trip, 60s, :drift) == []
  expect trip.has_landed() and trip.seconds() == 15 and trip.pots() == 5
}

test "drifting takes 67.34 seconds on dawn's river 0, and 103.46 on flood 7's first reach" {
  (river, ms) = each((leg_river(:dawn, 0), 67_340), (reach_river(7, 1), 103_460))
  var trip = Trip(river)
  _ = paddle_for(edit trip, 120s, :drift)
  expect trip.ticks * tick_ms == ms
}

test "each stroke is one lane, as far as the bank" {
  var trip = trip_past([])
  expect trip.stroke(:left)
  expect trip.stroke(:left)
  expect not trip.stroke(:left)
  _ = paddle_for(edit trip, 2s, :drift)
  expect trip.canoe.position().lane == 0 and not trip.canoe.is_crossing()
}

test "a reef breaks one pot, and washes the canoe to its gap" {
  var trip = trip_past([:rock(0), :rock(1), :rock(2), :rock(3)])
  expect paddle_for(edit trip, 200s, each(:wait, :drift, :hurry)) == [:mishap(:rock(2))]
  expect trip.pots() == 4 and trip.canoe.position().lane == 4
}

test "a rock in another lane does no harm" {
  var trip = trip_past([:rock(1), :rock(3)])
  expect paddle_for(edit trip, 20s, :drift) == []
}

test "a crocodile bites only a canoe that isn't hurrying" {
  var slow = trip_past([:crocodile]), fast = trip_past([:crocodile])
  expect paddle_for(edit slow, 20s, :drift) == [:mishap(:crocodile)]
  expect paddle_for(edit fast, 20s, :hurry) == [:crocodile_missed]
}

test "a hippo wades off for a canoe that waits within sight of her" {
  var trip = trip_past([:hippo])
  expect paddle_for(edit trip, 5s, :wait) == []
  expect paddle_for(edit trip, 4s, :drift) == []
  expect paddle_for(edit trip, 2s, :wait) == []
  expect paddle_for(edit trip, 2s, :wait) == [:hippo_left]
  expect paddle_for(edit trip, 20s, :drift) == []
}

test "paddling on starts a hippo's wait over" {
  var trip = trip_past([:hippo])
  _ = paddle_for(edit trip, 3s, :drift)
  for _ in 0..3 {
    expect paddle_for(edit trip, 2s, :wait) == []
    expect paddle_for(edit trip, 1s, :drift) == []
  }
}

test "a hippo can't be outrun" {
  var trip = trip_past([:hippo])
  expect paddle_for(edit trip, 20s, :hurry) == [:mishap(:hippo)]
}

test "news of a hippo who has waded off is stale, even once the canoe is past where she stood" {
  var trip = Trip(leg_river(:night, 3))
  hippo = trip.hazards.first_where(hazard => hazard.danger == :hippo) else panic("there's no hippo")
  while hippo.along - trip.canoe.along > 20 * meter { _ = trip.tick(:drift) }
  while not trip.tick(:wait).has(:hippo_left) {}
  heard = trip.gossip.delivered.size
  _ = paddle_for(edit trip, 10s, :drift)
  news = trip.gossip.delivered[heard]
  expect news.message.words() == [:hippo, :wait] and news.truth.position.along > hippo.along
  expect trip.verdict_on(news) == :stale
}

test "a current carries the canoe one lane over" {
  currents: List<Current> = [Current { along: 5 * meter, toward: :right }]
  var trip = Trip(River { length: 20 * meter, sight: 20 * meter, currents })
  expect paddle_for(edit trip, 9s, :drift) == [:swept(:right)]
  expect trip.canoe.position().lane == 3 and trip.pots() == 5
}

fn crests(events: [Event]) -> List<Event> { events.filter(event => event is :crest(_)) }

test "a canoe that waits all the way loses one pot as the time runs out, and no second one" {
  var trip = Trip(River { length: 442 * meter, sight: 0 }, has_crest: true)
  expect trip.seconds_left() == 133
  for _ in 0..6649 { expect trip.tick(:wait) == [] }
  expect trip.seconds_left() == 1 and trip.pots() == 5
  expect trip.tick(:wait) == [:crest(true)]
  expect trip.seconds_left() == 0 and trip.pots() == 4
  expect paddle_for(edit trip, 2000s, :wait) == []
  expect trip.has_landed() and trip.pots() == 4 and trip.seconds_left() == 0
  expect trip.crest == :met(Waypoint { along: 53_188, across: 8000 })
}

test "landing at exactly 2:13 costs nothing, and a tick later costs a pot" {
  var pots_by_tick = Map<Int, Int>()
  for ticks_waited in 1220..1240 {
    var trip = Trip(River { length: 442 * meter, sight: 0 }, has_crest: true)
    while not trip.has_landed() {
      _ = trip.tick(if trip.ticks < ticks_waited { :wait } else { :drift })
    }

    pots_by_tick[trip.ticks] = trip.pots()
  }

  expect pots_by_tick.get(6650) == 5 and pots_by_tick.get(6651) == 4
}

test "the crest doesn't move the canoe or disturb a message" {
  var with_crest = Trip(reach_river(7, 1), has_crest: true), without = Trip(reach_river(7, 1))
  while with_crest.ticks < 117 * 50 - 1 { _ = with_crest.tick(:wait) }
  expect with_crest.gossip.in_the_air is not none

  // Until now the crest has shown in the drums' "hurry", so this one is spared it at the last tick.
  var spared = Trip { ..with_crest, crest: :absent }
  events = paddle_for(edit with_crest, 83s, :wait)
  expect crests(events) == [:crest(true)]
  expect events.filter(event => event is not :crest(_)) == paddle_for(edit spared, 83s, :wait)
  expect with_crest.gossip == spared.gossip
  while without.ticks < with_crest.ticks { _ = without.tick(:wait) }
  expect with_crest.canoe == without.canoe and with_crest.route == without.route
}

test "the crest takes nothing from an empty canoe, and a leg has none" {
  var empty = Trip(River { length: 60 * meter, sight: 0 }, pots: 0, has_crest: true)
  expect paddle_for(edit empty, 200s, :wait) == [:crest(false)] and empty.pots() == 0
  var on_leg = Trip(leg_river(:dawn, 0))
  expect crests(paddle_for(edit on_leg, 700s, :wait)) == [] and on_leg.has_landed()
}

// The canoe is at the jetty of a river of 100 meters, which allows 30 seconds.
fn is_behind_with(ms_left: Int, has_crest: Bool) -> Bool {
  trip = Trip(River { length: 100 * meter, sight: 0 }, has_crest: has_crest)
  Trip { ..trip, ticks: (30_000 - ms_left) / tick_ms }.is_behind()
}

test is_behind_with {
  30_000, true  => false
  25_000, true  => false
  24_980, true  => true
  20, true      => true
  24_980, false => false
}

test "a millimeter is enough to be behind, and nobody is once the crest has come" {
  var trip = Trip(River { length: 99_921, sight: 0 }, has_crest: true)
  expect not Trip { ..trip, ticks: 250 }.is_behind() and Trip { ..trip, ticks: 251 }.is_behind()
  _ = paddle_for(edit trip, 29s, :wait)
  expect trip.is_behind()
  expect paddle_for(edit trip, 1s, :wait) == [:crest(true)] and not trip.is_behind()
}

test "the night's river 5 has 29 messages and 29 calls, and they arrive when they did with none" {
  var trip = Trip(leg_river(:night, 5))
  events = paddle_for(edit trip, 200s, :drift)
  expect events.count(event => event is :drumbeat(_, true)) == 29
  expect trip.seconds() == 176
  expect trip.gossip.delivered[3].message.relay.drums().size == 5
  expect trip.gossip.delivered.map(news => news.heard_at_tick) == [
    80, 245, 385, 805, 1155, 1345, 1819, 1989, 2559, 2789, 2999, 3189, 3589, 3759, 4329, 4609, 4889,
    5070, 5218, 5328, 6078, 6448, 6638, 6987, 7097, 7902, 8182, 8392, 8542,
  ]
}

// A plain account of which hazard is most urgent, which walks down the canoe's lane from the bow.
fn first_word(trip: Trip) -> Phrase {
  here = trip.canoe.position()
  for hazard in trip.hazards.sorted_by(it => it.along) {
    if hazard.along <= here.along or hazard.along > here.along + trip.river.sight { continue }
    if hazard.danger == :rock(here.lane) { return :rock }
    if hazard.danger == :crocodile { return :crocodile }
    if hazard.danger == :hippo { return :hippo }
  }

  :clear
}

test "however wildly it's paddled, every beat and call that sounded is in the gossip at the landing" {
  set_time_limit(120s)
  for seed in 0..300 {
    river = if seed < 200 {
      leg_river(Leg.all[seed % 4], seed)
    } else {
      reach_river(seed, seed % 5 + 1)
    }

    var trip = Trip(river), paddler = Wild(seed)
    var sounded = List<Drumbeat>(), urgent_at_tick: List<Phrase> = [:clear]

    // Each call's tick, and how many beats came before its own.
    var calls = List<(Int, Int)>()
    while not trip.has_landed() {
      for event in paddler.tick(edit trip) {
        :drumbeat(beat, has_call) = event else continue
        if has_call { calls.push((trip.ticks, sounded.size)) }
        sounded.push(beat)
      }

      urgent_at_tick.push(first_word(trip))
    }

    var recorded = List<Drumbeat>(), starts = List<(Int, Int)>()
    for news in trip.gossip.delivered {
      starts.push((news.message.seen_at_tick, recorded.size))
      words = news.message.words()
      expect words[0] == urgent_at_tick[news.message.seen_at_tick]
      expect waypoint_at(news.heard_at_tick) < trip.route.size
      for drum in news.message.relay.drums() {
        recorded.append(encode(words).map(beat => Drumbeat { drum, beat }))
      }
    }

    expect trip.gossip.in_the_air is none
    expect sounded == recorded
    expect calls == starts
  }
}

test "however wildly it's paddled, news is late just when the canoe got to the danger first" {
  set_time_limit(120s)
  for seed in 0..100 {
    var trip = Trip(leg_river(Leg.all[seed % 4], seed)), paddler = Wild(seed)
    var reached = List<Hazard>(), were_late = List<Bool>()
    while not trip.has_landed() {
      from = trip.canoe.along
      _ = paddler.tick(edit trip)
      reached.append(trip.hazards.filter(hazard => from < hazard.along <= trip.canoe.along))
      if trip.gossip.delivered.get(were_late.size) is some(news) {
        were_late.push(news.message.seen.most_urgent() is some(hazard) and reached.has(hazard))
      }
    }

    expect trip.gossip.delivered.map(news => trip.verdict_on(news) == :late) == were_late
  }
}
