// Where things go on the map. The river flows to the right, so its left bank is at the top.
import ../rules/hazards { Position, lane_width, middle_lane }
import ../rules/river { Drum }
import ../rules/trip { Waypoint }

const jetty_x = 50.0
const landing_x = 1110.0
const lane_height = 22.0

pub const map_width = 1200.0
pub const map_height = 388.0
pub const half_width = 60.0

pub data Point { x: F64, y: F64 }
pub data Chart { river_length: Int }

pub fn Point.text(self) -> Text { "{@x.to_fixed(1)} {@y.to_fixed(1)}" }

// The bends are the mapmaker's own. The canoe follows them without being steered.
pub fn midstream(x: F64) -> F64 {
  150.0 + 22.0 * (x / 120.0).sin() + 9.0 * (x / 67.0 + 1.0).sin()
}

pub fn Chart.point(self, along: Int, across: Int = middle_lane * lane_width) -> Point {
  x = jetty_x + (landing_x - jetty_x) * F64(along) / F64(@river_length)
  Point { x, y: midstream(x) + lane_height * (F64(across) / F64(lane_width) - F64(middle_lane)) }
}

pub fn Chart.position(self, position: Position) -> Point {
  @point(position.along, position.lane * lane_width)
}

pub fn Chart.drum(self, drum: Drum) -> Point {
  middle = @point(drum.along)
  Point { ..middle, y: middle.y + F64(drum.bank.sign) * (half_width + 18.0) }
}

pub fn Chart.route(self, waypoints: [Waypoint]) -> Text {
  line_through(waypoints.map(waypoint => @point(waypoint.along, waypoint.across)))
}

// A line down the whole river, `offset` below its middle.
pub fn streamline(offset: F64) -> Text {
  line_through(List.filled_by(125, n => {
    x = F64(n) * 10.0 - 20.0
    Point { x, y: midstream(x) + offset }
  }))
}

fn line_through(points: [Point]) -> Text { "M" + points.map(point => point.text()).join("L") }

// Moves labels apart until they're `gap` from each other, keeping them in order and on the map.
pub fn spread(take xs: List<F64>, gap: F64) -> List<F64> {
  for i in 1..xs.size { xs[i] = max(xs[i], xs[i - 1] + gap) }
  for i in 0..xs.size { xs[i] = min(xs[i], landing_x - gap * F64(xs.size - 1 - i)) }
  xs
}
