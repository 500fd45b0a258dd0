// Places on the river, and what lies in wait at them. Distances are whole millimeters.

// The river is five canoe paths wide, counted from the left bank as the paddler sees it.
pub type Lane = Int where 0 <= it <= 4

pub const lanes: List<Lane> = [0, 1, 2, 3, 4]
pub const middle_lane = 2
pub const meter = 1000
pub const lane_width = 4 * meter

pub fn in_meters(millimeters: Int) -> F64 { F64(millimeters) / F64(meter) }

// `along` is the distance downstream from the jetty.
pub data Position { along: Int, lane: Lane }

pub type Danger = rock(Lane) | crocodile | hippo
pub data Hazard { along: Int, danger: Danger }

// A rock can be steered around, but an animal minds the whole width of the river.
pub fn Hazard.blocks(self, lane: Lane) -> Bool {
  match @danger {
    :rock(own_lane) => own_lane == lane
    :crocodile | :hippo => true
  }
}
