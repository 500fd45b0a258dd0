// The trip that's under way, and what the paddler sees and hears of it.
import ./notices
import ./rules/canoe { Pace }
import ./rules/legs { leg_river }
import ./rules/river { Side }
import ./rules/trip { Trip }
import ./scene/bow { Stroke }
import ./scene/camera { Camera }
import ./sound/cues { Cue, cue_for }
import ./sound/speaker { Speaker }

pub var trip = Trip(leg_river(:dawn, 0))
pub var camera = Camera {}
pub var last_stroke: Stroke? = none

pub fn load(take trip: Trip) {
  @trip = trip
  @camera = Camera {}
  @last_stroke = none
}

pub fn tick(pace: Pace, sound_delay_seconds: F64) {
  for event in @trip.tick(pace) {
    notices.announce_event(event)
    Speaker.play(cue_for(event, @trip), sound_delay_seconds)
  }
}

pub fn move_camera(part_of_tick: F64, seconds: F64) {
  @camera.follow(@trip.canoe, part_of_tick, seconds)
}

pub fn stroke(side: Side) {
  if @trip.canoe.is_dazed() { return }
  if @trip.stroke(side) {
    dip_paddle(side)
  } else {
    notices.announce("There are only reeds that way.")
  }
}

// Shows and sounds a stroke, without steering.
pub fn dip_paddle(side: Side) {
  @last_stroke = Stroke { number: (@last_stroke?.number else 0) + 1, side }
  Speaker.play(Cue { sound: :splash, loudness: 0.16, pan: 0.6 * F64(side.sign) }, 0.0)
}
