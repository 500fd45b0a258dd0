import ./hazards { meter }
import ./river { Current }

// A river of 60 meters, with the dangers halfway down it.
fn trip_past(dangers: [Danger]) -> Trip {
  hazards = dangers.map(danger => Hazard { along: 30 * meter, danger })
  Trip(River { length: 60 * meter, sight: 20 * meter, hazards })
}

fn paddle_for(edit trip: Trip, seconds: Int, pace: Pace) -> List<Event> {
  var events = List<Event>()
  for _ in 0..seconds * 50 { events.append(trip.tick(pace)) }
  events
}

test "a canoe drifts at four meters a second, and the clock stops at the landing" {
  var trip = trip_past([])
  expect paddle_for(edit trip, 60, :drift) == []
  expect trip.has_landed() and trip.seconds() == 15 and trip.pots() == 5
}

test "each stroke is one lane, as far as the bank" {
  var trip = trip_past([])
  expect trip.stroke(:left)
  expect trip.stroke(:left)
  expect not trip.stroke(:left)
  _ = paddle_for(edit trip, 2, :drift)
  expect trip.canoe.position().lane == 0 and not trip.canoe.is_crossing()
}

test "a reef breaks one pot, and washes the canoe to its gap" {
  var trip = trip_past([:rock(0), :rock(1), :rock(2), :rock(3)])
  expect paddle_for(edit trip, 200, each(:wait, :drift, :hurry)) == [:mishap(:rock(2))]
  expect trip.pots() == 4 and trip.canoe.position().lane == 4
}

test "a rock in another lane does no harm" {
  var trip = trip_past([:rock(1), :rock(3)])
  expect paddle_for(edit trip, 20, :drift) == []
}

test "a crocodile bites only a canoe that isn't hurrying" {
  var slow = trip_past([:crocodile]), fast = trip_past([:crocodile])
  expect paddle_for(edit slow, 20, :drift) == [:mishap(:crocodile)]
  expect paddle_for(edit fast, 20, :hurry) == [:crocodile_missed]
}

test "a hippo wades off for a canoe that waits within sight of her" {
  var trip = trip_past([:hippo])
  expect paddle_for(edit trip, 5, :wait) == []
  expect paddle_for(edit trip, 4, :drift) == []
  expect paddle_for(edit trip, 2, :wait) == []
  expect paddle_for(edit trip, 2, :wait) == [:hippo_left]
  expect paddle_for(edit trip, 20, :drift) == []
}

test "a hippo can't be outrun" {
  var trip = trip_past([:hippo])
  expect paddle_for(edit trip, 20, :hurry) == [:mishap(:hippo)]
}

test "a current carries the canoe one lane over" {
  currents: List<Current> = [Current { along: 5 * meter, toward: :right }]
  var trip = Trip(River { length: 20 * meter, sight: 20 * meter, currents })
  expect paddle_for(edit trip, 9, :drift) == [:swept(:right)]
  expect trip.canoe.position().lane == 3 and trip.pots() == 5
}
