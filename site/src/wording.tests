import ./rules/hazards { Hazard, Position }

// The canoe is at 10 m, and any dangers are at 22.5 m.
fn described(lane: Lane, dangers: [Danger]) -> Text {
  describe(Sighting {
    position: Position { along: 10_000, lane },
    hazards: dangers.map(danger => Hazard { along: 22_500, danger }),
    is_behind: false,
  })
}

test described {
  0, []           => "by the left bank, with nothing in your way"
  1, [:rock(1)]   => "left of midstream, with a rock 13 m ahead"
  2, [:rock(1)]   => "in midstream, with nothing in your way"
  3, [:crocodile] => "right of midstream, with a crocodile 13 m ahead"
  4, [:hippo]     => "by the right bank, with a hippo 13 m ahead"
}

test "a canoe that's behind has the crest gaining on it, unless a hazard is in its path" {
  hazards: List<Hazard> = [Hazard { along: 22_500, danger: :rock(1) }]
  lanes: List<Lane> = [2, 1]
  told = lanes.map(lane => {
    describe(Sighting { position: Position { along: 10_000, lane }, hazards, is_behind: true })
  })

  expect told
    == ["in midstream, with the crest gaining on you", "left of midstream, with a rock 13 m ahead"]
}
