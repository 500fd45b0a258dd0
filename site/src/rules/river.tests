import ./hazards { Position }
import ./lookout { look }

test "a seed always gives the same river, and another seed a different one" {
  expect River(:night, 1) == River(:night, 1)
  expect River(:night, 1).hazards != River(:night, 2).hazards
}

test "a leg is the same length whatever the seed, so times can be compared" (leg: Leg, seed: Int) {
  expect River(leg, seed).length == River(leg, 0).length
}

test "all the water is watched, with a way through, told in phrases that were taught" (
  leg: Leg,
  seed: Int,
  meters: u16,
  lane: Lane,
) {
  river = River(leg, seed)
  along = Int(meters) * meter % river.length
  sighting = look(Position { along, lane }, river.hazards, river.sight)
  expect river.lookout_for(along) is not none
  expect sighting.way_through() is some(open) and (open - lane).abs() <= 2
  expect sighting.report().all(phrase => leg.phrases().has(phrase))
}

test "a lookout hands over to the next once the canoe has reached her" {
  river = River(:dawn, 1)
  expect river.length == 240 * meter
  expect river.lookout_for(47 * meter) == 2
  expect river.lookout_for(48 * meter) == 4
}

test "a flood allows three seconds for each ten meters, rounded up" {
  for (meters, seconds) in [(440, 132), (441, 133), (442, 133), (443, 133), (444, 134)] {
    expect River { length: meters * meter, sight: 0 }.seconds_allowed() == seconds
  }
}
