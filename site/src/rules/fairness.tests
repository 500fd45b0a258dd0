// These paddle whole legs, to check that the drums are enough to get through, and are needed.
import ./canoe { Pace }
import ./legs { Leg }
import ./river { River }
import ./trip { Trip }

// This paddler knows only what a player can: the words that reach her, how far she has moved
// sideways since the lookout's call, and whether a current has just moved her.
fn paddle_by_ear(leg: Leg, seed: Int, reaction_ticks: Int) -> Trip {
  var trip = Trip(River(leg, seed))
  var pace = Pace.drift, wanted_lane = 2, heard = 0, swept_at = 0
  while not trip.has_landed() {
    if trip.tick(pace).any(event => event is :swept(_)) { swept_at = trip.ticks }
    if trip.gossip.delivered.get(heard) is some(news)
        and trip.ticks >= news.heard_at_tick + reaction_ticks {
      heard += 1
      words = news.message.words()
      pace = if words.has(:hurry) { :hurry } else if words.has(:wait) { :wait } else { :drift }
      strokes = words.count(word => word == :right) - words.count(word => word == :left)
      wanted_lane = news.message.seen.position.lane + strokes
    }

    if wanted_lane != trip.canoe.bound_for and trip.ticks >= swept_at + reaction_ticks {
      _ = trip.stroke(if wanted_lane < trip.canoe.bound_for { :left } else { :right })
    }
  }

  trip
}

test "a paddler who heeds the drums within a second and a half breaks nothing" {
  set_time_limit(120s)
  for leg in Leg.all {
    for seed in 0..12 {
      expect paddle_by_ear(leg, seed, 15).mishaps == []
      expect paddle_by_ear(leg, seed, 75).mishaps == []
    }
  }
}

test "a paddler who ignores the drums still lands, but breaks pots" {
  var trip = Trip(River(each(:dawn, :noon, :dusk, :night), each(0..3)))
  while not trip.has_landed() { _ = trip.tick(:drift) }
  expect trip.pots() == 0
}
