// Turns the browser's frames into the trip's ticks, for as long as the canoe is afloat.
import ./boat
import ./helm
import ./rules/canoe { tick_ms }
import ./voyage

// A frame that takes longer than this slows the river down, so that a stall can't wreck the canoe.
const longest_frame_ms = 250.0

// Each sound is played this long after its tick, so that the rhythm doesn't depend on the frames.
const sound_lag_ms = 40.0

task flow {
  run while voyage.is_afloat

  var last_frame = await Window.next_frame()
  var unspent_ms = 0.0
  while not boat.trip.has_landed() {
    now = await Window.next_frame()
    frame_ms = min(now - last_frame, longest_frame_ms)
    last_frame = now
    unspent_ms += frame_ms
    while unspent_ms >= F64(tick_ms) {
      unspent_ms -= F64(tick_ms)
      boat.tick(helm.pace, max(0.0, sound_lag_ms - unspent_ms) / 1000.0)
    }

    boat.move_camera(unspent_ms / F64(tick_ms), frame_ms / 1000.0)

    // A lost pot is saved in the frame that shows it, so no reload is quick enough to get it back.
    voyage.take_stock()
  }

  voyage.land()
}

task pause_when_away {
  loop {
    await Window.wait_for(["blur", "visibilitychange"])
    voyage.pause()
  }
}
