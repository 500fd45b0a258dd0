// The paddler's eye. The scene is 1600 by 1000 units, and distances here are in meters.
import ../rules/canoe { Canoe }
import ../rules/hazards { in_meters }

pub const horizon = 430.0

const focal_length = 700.0
const eye_height = 2.0
const eye_to_bow = 4.2
const visible_meters = 6.0

// `along` is where the bow is. `lean` is how far the canoe has slipped sideways ahead of the eye.
pub data Camera { along: F64 = 0.0, across: F64 = 8.0, lean: F64 = 0.0 }

// A point on the water as it appears in the scene, and how many units a meter measures there.
pub data Spot { x: F64, y: F64, scale: F64 }

// Frames fall between ticks, so the eye goes on ahead by the part of a tick that has passed.
pub fn Camera.follow(edit self, canoe: Canoe, part_of_tick: F64, seconds: F64) {
  @along = in_meters(canoe.along) + in_meters(canoe.speed) * part_of_tick
  @lean = (in_meters(canoe.across) - @across) * (-7.0 * seconds).exp()
  @across = in_meters(canoe.across) - @lean
}

// This is none for a point that has slipped past the bottom of the scene.
pub fn Camera.project(self, along: F64, across: F64) -> Spot? {
  depth = along - @along + eye_to_bow
  if depth < 1.6 { return none }
  scale = focal_length / depth
  Spot { x: 800.0 + (across - @across) * scale, y: horizon + eye_height * scale, scale }
}

// How much of something shows through the fog, from 1 at the bow to 0 a few meters off.
pub fn Camera.clarity(self, along: F64, across: F64) -> F64 {
  distance = (along - @along).hypot(across - @across)
  ease(1.25 * (1.0 - distance / visible_meters))
}

// Goes smoothly from 0 to 1 as `x` does, and stays there beyond.
pub fn ease(x: F64) -> F64 {
  part = x.clamp(0.0, 1.0)
  part * part * (3.0 - 2.0 * part)
}
