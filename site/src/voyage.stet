// The trip that's under way, and the clock that drives it.
import ./rules/canoe { Pace, tick_ms }
import ./rules/legs { Leg }
import ./rules/river { River, Side }
import ./rules/trip { Trip }
import ./scene/bow { Stroke }
import ./scene/camera { Camera }

// A frame that takes longer than this slows the river down, so that a stall can't wreck the canoe.
const longest_frame_ms = 100.0

pub type Stage = title | river | landing

pub var stage = Stage.title
pub var leg = Leg.dawn
pub var trip = Trip(River(:dawn, 0))
pub var camera = Camera {}
pub var last_stroke: Stroke? = none

pub fn push_off() { @stage = :river }

task flow {
  run while @stage == :river

  var last_frame = await Window.next_frame()
  var unspent_ms = 0.0
  while not @trip.has_landed() {
    now = await Window.next_frame()
    frame_ms = min(now - last_frame, longest_frame_ms)
    last_frame = now
    unspent_ms += frame_ms
    while unspent_ms >= F64(tick_ms) {
      unspent_ms -= F64(tick_ms)
      _ = @trip.tick(:drift)
    }

    @camera.follow(@trip.canoe, unspent_ms / F64(tick_ms), frame_ms / 1000.0)
  }

  @stage = :landing
}
