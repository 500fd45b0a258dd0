// Ways for the rules' tests to move a trip along.
import ../rules/canoe { Pace, tick_ms }
import ../rules/hazards { Hazard, meter }
import ../rules/river { River }
import ../rules/trip { Event, Pots, Trip }

// It goes on ticking past the landing, so a test can see that nothing happens then.
pub fn paddle_for(edit trip: Trip, time: Duration, pace: Pace) -> List<Event> {
  var events = List<Event>()
  for _ in 0..time.ms() / tick_ms { events.append(trip.tick(pace)) }
  events
}

// Keeps up the pace until the trip's clock shows that time.
pub fn paddle_until(edit trip: Trip, time: Duration, pace: Pace) -> List<Event> {
  paddle_for(edit trip, time - Duration.from_ms(trip.ticks * tick_ms), pace)
}

// A trip that has drifted into that many hippos, one at each tenth of the way. It has then gone on
// to the landing, or stopped at the last hippo.
pub fn drifted_into_hippos(hippos: Int, meters: Int, pots: Pots, has_landed: Bool = true) -> Trip {
  length = meters * meter
  hazards = List.filled_by(hippos, n => Hazard { along: (n + 1) * length / 10, danger: :hippo })
  var trip = Trip(River { length, sight: 0, hazards }, pots: pots)
  while (if has_landed { not trip.has_landed() } else { trip.mishaps.size < hippos }) {
    _ = trip.tick(:drift)
  }

  trip
}
