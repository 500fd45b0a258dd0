// These paddle whole legs, to check that the drums are enough to get through, and are needed.
import ../testing/paddlers { paddle_carefully, paddle_literally }
import ./legs { Leg, leg_river }
import ./trip { Trip }

test "a paddler who heeds the drums within a second and a half breaks nothing" {
  set_time_limit(120s)
  for leg in Leg.all {
    for seed in 0..12 {
      expect paddle_carefully(Trip(leg_river(leg, seed)), 15).mishaps == []
      expect paddle_carefully(Trip(leg_river(leg, seed)), 75).mishaps == []
    }
  }
}

test "a paddler who ignores the drums still lands, but breaks pots" {
  var trip = Trip(leg_river(each(:dawn, :noon, :dusk, :night), each(0..3)))
  while not trip.has_landed() { _ = trip.tick(:drift) }
  expect trip.pots() == 0
}

test "on a leg, a paddler who promptly takes each message literally breaks nothing either" {
  trip = Trip(leg_river(each(Leg.dawn, :noon, :dusk, :night), each(0..3)))
  expect paddle_literally(trip, 15).mishaps == []
}
