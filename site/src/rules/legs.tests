import ./hazards { Position }
import ./lookout { look }

test "a seed always gives the same river, and another seed a different one" {
  expect leg_river(:night, 1) == leg_river(:night, 1)
  expect leg_river(:night, 1).hazards != leg_river(:night, 2).hazards
}

test "a leg is the same length whatever the seed, so times can be compared" (leg: Leg, seed: Int) {
  expect leg_river(leg, seed).length == leg_river(leg, 0).length
}

test "all the water is watched, with a way through, told in phrases that were taught" (
  leg: Leg,
  seed: Int,
  meters: u16,
  lane: Lane,
) {
  river = leg_river(leg, seed)
  along = Int(meters) * meter % river.length
  sighting = look(Position { along, lane }, river.hazards, river.sight, is_behind: false)
  expect river.lookout_for(along) is not none
  expect sighting.way_through() is some(open) and (open - lane).abs() <= 2
  expect sighting.report().all(phrase => leg.phrases().has(phrase))
}

test "a lookout hands over to the next once the canoe has reached her" {
  river = leg_river(:dawn, 1)
  expect river.length == 240 * meter
  expect river.lookout_for(47 * meter) == 2
  expect river.lookout_for(48 * meter) == 4
}
