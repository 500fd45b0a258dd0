test "downstream is to the right, and the paddler's left is up" {
  chart = Chart { river_length: 1000 }
  expect chart.point(0).x == 50.0 and chart.point(500).x == 580.0
  expect chart.position(Position { along: 500, lane: 0 }).y == midstream(580.0) - 44.0
  expect chart.drum(Drum { along: 500, bank: :right, village: none }).y == midstream(580.0) + 78.0
}

expect spread([], 20.0) == []
expect spread([50.0, 55.0, 300.0, 1105.0, 1110.0], 20.0) == [50.0, 70.0, 300.0, 1090.0, 1110.0]
