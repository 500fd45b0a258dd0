import ../rules/legs { Leg, leg_river }

test "each drum is on its own side, and is fainter than the one before and in another voice" {
  for leg in Leg.all {
    drums = leg_river(leg, 0).drums
    cues = drums.map(drum => drum_on_bank(:low, drum, Canoe()))
    for n in 1..drums.size {
      expect if drums[n].bank == :left { cues[n].pan < 0.0 } else { cues[n].pan > 0.0 }
      expect 0.01 < cues[n].loudness < cues[n - 1].loudness
      expect cues[n - 1].remoteness <= cues[n].remoteness <= 1.0
      expect cues[n].tuning != cues[n - 1].tuning
    }
  }
}

test "each event can be told by ear, and a current is heard on the side that it pulls to" {
  trip = Trip(leg_river(:dawn, 0))
  events: List<Event> = [
    :swept(:left), :swept(:right), :mishap(:hippo), :crocodile_missed, :hippo_left, :crest(true),
  ]
  cues = events.map(event => cue_for(event, trip))
  expect cues.map(cue => cue.sound) == [:swirl, :swirl, :crash, :snap, :grunt, :breaker]
  expect cues.all(cue => cue.loudness > 0.3)
  expect cues[0].pan < 0.0 < cues[1].pan
}
