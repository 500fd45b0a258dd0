// These paddle slowly enough for the drums to say "hurry".
import ../testing/paddlers { Wild, paddle_as_advised, paddle_carefully }
import ../testing/trips { paddle_until }
import ./canoe { tick_ms }
import ./crest { seconds_allowed }
import ./flood { reach_river }
import ./legs { leg_river }
import ./message { Verdict }
import ./phrases { Beat, Phrase }
import ./run { Run }
import ./trip { Trip }

// The time of each message's call, in milliseconds, and its words.
fn heard(trip: Trip) -> List<(Int, List<Phrase>)> {
  trip.gossip.delivered.map(news => (news.message.seen_at_tick * tick_ms, news.message.words()))
}

fn verdicts(trip: Trip) -> List<Verdict> {
  trip.gossip.delivered.map(news => trip.verdict_on(news))
}

// On flood 7's first reach, the left bank is clear of the first reef.
fn by_left_bank() -> Trip {
  var trip = Run(7).trip()
  _ = paddle_until(edit trip, 2s, :wait)
  for _ in 0..2 { _ = trip.stroke(:left) }
  trip
}

test "a canoe that falls behind is told to hurry once, with one call, from drum to drum" {
  var trip = Run(7).trip()
  _ = paddle_until(edit trip, 21s, :wait)
  events = paddle_until(edit trip, 60s, :wait)
  expect heard(trip) == [(400, [:clear]), (21_680, [:hurry])] and trip.gossip.in_the_air is none
  news = trip.gossip.delivered[1]
  expect news.message.seen.position.along == 8660 and news.heard_at_tick * tick_ms == 23_280

  beats =
    events.filter_map(event => if event is :drumbeat(it, _) { (it.drum, it.beat) } else { none })
  expect beats[..4] == [(1, Beat.low), (1, :high), (1, :high), (1, :high)]
  expect beats[4..] == [(0, Beat.low), (0, :high), (0, :high), (0, :high)]
  expect events[0] is :drumbeat(_, true) and events.count(event => event is :drumbeat(_, true)) == 1
}

test "clear follows once she has caught up, and hurry once she's behind again" {
  var trip = by_left_bank()
  _ = paddle_until(edit trip, 24s, :wait)
  _ = paddle_until(edit trip, 32s, :hurry)
  _ = paddle_until(edit trip, 60s, :wait)
  expect heard(trip)
    == [(400, [:clear]), (21_680, [:hurry]), (28_840, [:clear]), (35_220, [:hurry])]
  expect verdicts(trip) == List.filled(4, Verdict.good)
}

test "clear comes with the crest, and nobody says hurry on another attempt at that reach" {
  var trip = by_left_bank()
  _ = paddle_until(edit trip, 140s, :wait)
  expect heard(trip) == [(400, [:clear]), (21_680, [:hurry]), (117_000, [:clear])]
  expect trip.pots() == 4

  var again = Run(7).after(trip).trip()
  _ = paddle_until(edit again, 60s, :wait)
  expect heard(again) == [(400, [:clear])]
}

test "a hurry that arrives after she has caught up is stale, and the drums rest as after clear" {
  var trip = Run(7).trip()
  _ = paddle_until(edit trip, 21.4s, :wait)
  _ = paddle_until(edit trip, 26s, :hurry)
  expect heard(trip).map(it => it.1) == [[:clear], [:hurry], [:clear]]
  expect verdicts(trip) == [:good, :stale, :good]
  expect heard(trip)[2].0 == trip.gossip.delivered[1].heard_at_tick * tick_ms + 400
}

test "a clear that arrives after she has fallen behind again is stale" {
  var trip = Run(7).trip()
  _ = paddle_until(edit trip, 21.68s, :wait)
  _ = paddle_until(edit trip, 23.1s, :hurry)
  _ = paddle_until(edit trip, 40s, :wait)
  expect heard(trip).map(it => it.1) == [[:clear], [:hurry], [:clear], [:hurry]]
  expect verdicts(trip) == [:good, :stale, :stale, :good]
}

test "a rock in her path outranks the crest, and hurry is said again once she has steered clear" {
  var trip = Run(7).trip()
  _ = paddle_until(edit trip, 100s, :wait)
  for _ in 0..2 { _ = trip.stroke(:left) }
  _ = paddle_until(edit trip, 116s, :wait)
  expect heard(trip).map(it => it.1[0]) == [:clear, :hurry, :rock, :rock, :hurry]
}

test "on a leg, nobody is ever behind" {
  var trip = Trip(leg_river(:dawn, 0))
  _ = paddle_until(edit trip, 30s, :wait)
  expect heard(trip) == [(400, [:clear])]
}

fn after_a_long_wait(flood: Int, reach: Int) -> Trip {
  var trip = Trip(reach_river(flood, reach), has_crest: true)
  _ = paddle_until(edit trip, 40s, :wait)
  trip
}

test "after a long wait on flood 1, hurrying on breaks every pot, and easing off loses just one" {
  hurried = paddle_carefully(after_a_long_wait(1, 1), 1500 / tick_ms)
  expect hurried.mishaps.size == 5 and hurried.seconds_left() > 0
  eased = paddle_as_advised(after_a_long_wait(1, 1), 1500 / tick_ms)
  expect eased.mishaps == [] and eased.seconds_left() == 0 and eased.pots() == 4
}

// The bumps and the crest, each of which takes a pot while there is one.
fn losses(trip: Trip) -> Int {
  trip.mishaps.size + (if trip.seconds() > seconds_allowed(trip.river) { 1 } else { 0 })
}

// README.md gives these figures.
test "after a long wait on floods 0 to 49, easing off saves pots, though not all of them" {
  set_time_limit(120s)
  (reaction_ms, totals) = each((1000, (132, 58, 2)), (1500, (551, 212, 54)))
  var hurried = List<Int>(), eased = List<Int>()
  for flood in 0..50 {
    for reach in 1..=5 {
      trip = after_a_long_wait(flood, reach)
      hurried.push(losses(paddle_carefully(trip, reaction_ms / tick_ms)))
      eased.push(losses(paddle_as_advised(trip, reaction_ms / tick_ms)))
    }
  }

  expect (hurried.sum(), eased.sum(), eased.count(it => it > 1)) == totals
}

fn fingerprint(numbers: [Int]) -> Int {
  var digest = 0
  for number in numbers { digest = (digest * 31 + number) % 1_000_000_007 }
  digest
}

// The fingerprints were taken before the drums knew about the crest.
test "on floods 0 to 49, the careful paddler hears no hurry, and all is as it was without it" {
  set_time_limit(120s)
  (reaction_ticks, gossip_before) = each((0, 476_750_738), (75, 270_997_664))
  var landings = List<Int>(), gossip = List<Int>()
  for flood in 0..50 {
    for reach in 1..=5 {
      trip = paddle_carefully(Trip(reach_river(flood, reach), has_crest: true), reaction_ticks)
      landings.push(trip.ticks)
      for news in trip.gossip.delivered {
        expect news.message.words() != [:hurry]
        gossip.extend([news.message.seen_at_tick, news.heard_at_tick])
        gossip.append(news.message.words().map(word => Int(word)))
      }
    }
  }

  expect fingerprint(landings) == 683_946_076 and fingerprint(gossip) == gossip_before
}

// A plain account of being behind. At 4 meters a second, a millimeter takes a quarter of a
// millisecond.
fn is_plainly_behind(trip: Trip) -> Bool {
  ms_left = 1000 * seconds_allowed(trip.river) - 20 * trip.ticks
  ms_left > 0 and F64(trip.river.length - trip.canoe.along) / 4.0 > F64(ms_left)
}

test "however wildly it's paddled, hurry is for a canoe that's behind, and nothing changes till then" {
  set_time_limit(120s)
  var hurries = List<Verdict>(), never_behind = 0
  for seed in 0..100 {
    var paddler = Wild(seed), has_been_behind = false
    river = reach_river(seed, seed % 5 + 1)
    var trip = Trip(river, has_crest: true), crestless = Trip(river)
    var wants_hurry_at_tick: List<Bool> = [false]
    while not trip.has_landed() {
      (stroke, pace) = paddler.next_move()
      if stroke is some(side) { expect trip.stroke(side) == crestless.stroke(side) }
      (events, crestless_events) = (trip.tick(pace), crestless.tick(pace))
      if is_plainly_behind(trip) { has_been_behind = true }
      expect has_been_behind or events == crestless_events
      wants_hurry_at_tick.push(
        is_plainly_behind(trip) and crestless.sighting().report() == [:clear]
      )
    }

    if not has_been_behind { never_behind += 1 }
    expect trip.gossip.in_the_air is none
    for n, news in trip.gossip.delivered {
      is_hurry = news.message.words() == [:hurry]
      expect is_hurry == wants_hurry_at_tick[news.message.seen_at_tick]
      if not is_hurry { continue }
      expect trip.gossip.delivered.get(n - 1)?.message.words() != [Phrase.hurry]
      verdict = trip.verdict_on(news)
      expect verdict == if wants_hurry_at_tick[news.heard_at_tick] { Verdict.good } else { :stale }
      hurries.push(verdict)
    }
  }

  expect never_behind > 10 and hurries.has(:good) and hurries.has(:stale)
}
