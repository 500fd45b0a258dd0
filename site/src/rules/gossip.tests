import ./hazards { Hazard, Lane, Position, meter }
import ./lookout { look }
import ./river { Drum }

// There's a drum every 20 meters, a lookout at 60, and a rock in the middle lane at 40.
fn test_river() -> River {
  River {
    length: 60 * meter,
    sight: 50 * meter,
    rest_ms: 2000,
    hazards: [Hazard { along: 40 * meter, danger: :rock(2) }],
    drums: List.filled_by(4, n => Drum {
      along: n * 20 * meter,
      bank: :left,
      village: if n == 3 { "Omu" } else { none },
    }),
  }
}

// Holds the canoe in one place from one tick up to another, and gives the tick, drum and tone of
// each beat.
fn listen(
  edit gossip: Gossip,
  meters: Int,
  lane: Lane,
  from: Int,
  to: Int,
) -> List<(Int, Size, Beat)> {
  river = test_river()
  now = look(Position { along: meters * meter, lane }, river.hazards, river.sight, is_behind: false)
  var heard = List<(Int, Size, Beat)>()
  for tick in from..to {
    gossip.spot(river, now, tick)
    if gossip.play(river, now, tick) is some(played) {
      heard.push((tick, played.drum, played.beat))
    }
  }

  heard
}

test "each drum repeats the message in the same rhythm, until it reaches the canoe" {
  var gossip = Gossip()
  heard = listen(edit gossip, 35, 2, 0, 200)
  expect heard[..5] == [(20, 3, :high), (30, 3, :low), (40, 3, :high), (60, 3, :low), (70, 3, :low)]
  expect heard[5..]
    == [(90, 2, :high), (100, 2, :low), (110, 2, :high), (130, 2, :low), (140, 2, :low)]
  expect gossip.delivered.map(it => it.message.words()) == [[:rock, :left]]
  expect gossip.delivered[0].age_in_ticks() == 120
    and gossip.delivered[0].verdict(test_river().hazards) == :good
}

test "news from farther away is older" {
  var gossip = Gossip()
  _ = listen(edit gossip, 5, 2, 0, 300)
  expect gossip.delivered[0].message.relay.drums() == [3, 2, 1, 0]
  expect gossip.delivered[0].age_in_ticks() == 260
}

test "a message is about where the canoe was, even after it has moved" {
  var gossip = Gossip()
  _ = listen(edit gossip, 35, 2, 0, 21)
  _ = listen(edit gossip, 35, 3, 21, 200)
  expect gossip.delivered[0].message.words() == [:rock, :left]
  expect gossip.delivered[0].verdict(test_river().hazards) == :stale
}

test "a warning that arrives at its hazard or after it is late" {
  var gossip = Gossip()
  _ = listen(edit gossip, 35, 2, 0, 21)
  _ = listen(edit gossip, each(40, 41), 2, 21, 200)
  expect gossip.delivered[0].verdict(test_river().hazards) == :late
}

test "a warning is repeated after a rest, but clear is said once" {
  var warned = Gossip(), safe = Gossip()
  _ = listen(edit warned, 35, 2, 0, 400)
  _ = listen(edit safe, 35, 1, 0, 400)
  expect warned.delivered.map(it => it.message.seen_at_tick) == [20, 240]
  expect safe.delivered.map(it => it.message.words()) == [[:clear]]
}

test "no message starts so near the landing that it couldn't finish" {
  var gossip = Gossip()
  expect listen(edit gossip, 59, 2, 0, 100) == []
}
