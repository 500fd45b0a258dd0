// How the canoe moves. Time passes in ticks, and speeds are in millimeters a tick.
import ./hazards { Lane, Position, lane_width, middle_lane }
import ./river { Side }

pub const tick_ms = 20

const acceleration = 2
const sideways_speed = 125
const daze_ticks = 50

pub table Pace | speed: Int {
  wait         | 8
  drift        | 80
  hurry        | 130
}

// The distance from the middle of the leftmost lane.
type Across = Int where 0 <= it <= 4 * lane_width

pub type Canoe {
  pub readonly along: Int = 0,
  pub readonly across: Across = middle_lane * lane_width,
  pub readonly bound_for: Lane = middle_lane,
  pub readonly speed: Int = 0,
  pub readonly dazed_ticks: Int = 0,
}

pub fn Canoe.new() -> Canoe { Canoe {} }

pub fn Canoe.position(self) -> Position {
  // Partway through a stroke, it counts as being in the nearer lane.
  claim result.along == @along and (result.lane * lane_width - @across).abs() <= lane_width / 2

  Position { along: @along, lane: (@across + lane_width / 2) / lane_width }
}

pub fn Canoe.is_crossing(self) -> Bool { @across != @bound_for * lane_width }

pub fn Canoe.is_dazed(self) -> Bool { @dazed_ticks > 0 }

// Sends the canoe one lane over. Returns false if the bank is there, or if it's dazed.
pub fn Canoe.veer(edit self, side: Side) -> Bool {
  // A stroke counts lanes the same way that a lookout's advice does.
  spec wanted = old @bound_for + (if side == :left { -1 } else { 1 })
  claim result == (0 <= wanted <= 4 and old @dazed_ticks <= 0)
  claim @bound_for == if result { wanted } else { old @bound_for }

  if @is_dazed() { return false }
  @bound_for = Lane.of(@bound_for + side.sign) else return false
  true
}

// A knock stops the canoe dead for a moment, while the water carries it to `lane`.
pub fn Canoe.knock(edit self, lane: Lane) {
  @speed = 0
  @dazed_ticks = daze_ticks
  @bound_for = lane
}

pub fn Canoe.glide(edit self, pace: Pace) {
  @across += (@bound_for * lane_width - @across).clamp(-sideways_speed, sideways_speed)
  if @is_dazed() {
    @dazed_ticks -= 1
    return
  }

  @speed += (pace.speed - @speed).clamp(-acceleration, acceleration)
  @along += @speed
}
