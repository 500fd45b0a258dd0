// The trip that's under way, what the paddler is doing, and the clock that drives them.
import router
import ./logbook
import ./notices
import ./rules/canoe { Pace, tick_ms }
import ./rules/controls { Control, Controls }
import ./rules/flood { Flood, flood_count, parse_flood }
import ./rules/legs { Leg }
import ./rules/phrases { Phrase }
import ./rules/river { River, Side }
import ./rules/run { Run }
import ./rules/score { Score }
import ./rules/trip { Trip }
import ./scene/bow { Stroke }
import ./scene/camera { Camera }
import ./sound/cues { Cue, cue_for, sea_music }
import ./sound/speaker { Speaker }

// A frame that takes longer than this slows the river down, so that a stall can't wreck the canoe.
const longest_frame_ms = 250.0

// Each sound is played this long after its tick, so that the rhythm doesn't depend on the frames.
const sound_lag_ms = 40.0

pub type Stage = title | jetty | river | landing | ending

pub var stage = Stage.title
pub var leg = Leg.dawn
pub var trip = Trip(River(:dawn, 0))
pub var camera = Camera {}
pub var last_stroke: Stroke? = none
pub var is_paused = false
var seed = 0
var controls = Controls()

// In the Flood, this is the run as it stands. Otherwise it's none, and the trip is down `leg`.
pub var run: Run? = none

pub live pace = @controls.pace()
pub live is_afloat = @stage == :river and not @is_paused
pub live is_night = @run is none and @leg == :night
pub live is_at_sea = @run is some(run) and run.has_reached_sea()
pub live phrases: List<Phrase> = if @run is none { @leg.phrases() } else { Phrase.all }

// The address names the river, so that a link to it gives a friend the same rocks.
task follow_link {
  if router.query("flood") is some(number) { return open_flood(parse_flood(number) else return) }
  linked_leg = Leg.from_name(router.query("leg") else "") else return
  moor(linked_leg, (router.query("river") else "").to_int() else return)
}

// If another tab moves the run on or replaces it, this one goes where a reload would take it.
task follow_other_tabs {
  restart on logbook.ledger.kept

  seen = @run else return
  is_behind = match @stage {
    :jetty => logbook.ledger.run_on(seen.flood) != seen
    :river => logbook.ledger.kept != seen and not seen.has_ended()
    else => false
  }

  if is_behind { open_flood(seen.flood) }
}

pub fn choose(chosen: Leg) { moor(chosen, Random.below(100_000)) }

// A new flood is neither the one just paddled nor the kept run's, which would be continued.
pub fn choose_flood() {
  loop {
    flood = Random.below(flood_count)
    if flood != @run?.flood and flood != logbook.ledger.kept?.flood { return open_flood(flood) }
  }
}

pub fn open_flood(flood: Flood) { moor_run(logbook.ledger.run_on(flood)) }

pub fn start_over() {
  if @run is some(run) { moor_run(run) } else { moor(@leg, @seed) }
}

fn moor(chosen: Leg, river_seed: Int) {
  @leg = chosen
  @seed = river_seed
  @run = none
  load_canoe()
  @stage = :jetty
  router.replace("?leg={chosen.name}&river={river_seed}")
}

fn moor_run(run: Run) {
  @run = run
  load_canoe()
  if run.has_ended() { end_run() } else { @stage = :jetty }
  router.replace("?flood={run.flood}")
}

fn end_run() {
  logbook.forget_ended_run()
  @stage = :ending
}

pub fn leave() {
  @run = none
  load_canoe()
  @stage = :title
  router.replace("?")
}

fn load_canoe() {
  @trip = if @run is some(run) { run.trip() } else { Trip(River(@leg, @seed)) }
  @camera = Camera {}
  @last_stroke = none
  @controls = Controls()
  notices.announce("")
}

pub fn push_off() {
  if @run is some(run) and not logbook.push_off(run) { return open_flood(run.flood) }
  @stage = :river
  resume()
  warn_if_silent()
}

action warn_if_silent() {
  restart if running

  if await Speaker.switch_on() is :no_sound and not logbook.shows_captions {
    notices.announce("There's no sound here. Switch captions on.")
  }
}

// A key that's let go during the pause may never be reported, so nothing counts as held.
pub fn pause() {
  @is_paused = @stage == :river
  @controls = Controls()
}

pub fn resume() { @is_paused = false }

pub fn hold(control: Control, wanted: Pace, is_repeat: Bool = false) {
  @controls.hold(control, wanted, is_repeat)
}

pub fn release(control: Control) { @controls.release(control) }

pub fn release_keys() { @controls.release_keys() }

pub fn switch(wanted: Pace) { @controls.switch(wanted) }

pub fn stroke(side: Side) {
  if not @is_afloat or @trip.canoe.is_dazed() { return }
  if @trip.stroke(side) {
    dip_paddle(side)
  } else {
    notices.announce("There are only reeds that way.")
  }
}

fn dip_paddle(side: Side) {
  @last_stroke = Stroke { number: (@last_stroke?.number else 0) + 1, side }
  Speaker.play(Cue { sound: :splash, loudness: 0.16, pan: 0.6 * F64(side.sign) }, 0.0)
}

task paddle_hard {
  run while @is_afloat and @pace != :drift

  loop {
    dip_paddle(if @last_stroke?.side == :left { :right } else { :left })
    await sleep(if @pace == :hurry { 600ms } else { 1400ms })
  }
}

task murmur {
  restart on @is_afloat, @pace

  Speaker.set_river_loudness(if @is_afloat { 0.08 + F64(@pace.speed) / 1000.0 } else { 0.0 })
}

task birdsong {
  run while @is_afloat

  loop {
    await sleep(6s + 1s * Random.below(10))
    pan = F64(Random.below(19) - 9) / 10.0
    tuning = if @is_night { 0.4 } else { 0.8 + F64(Random.below(5)) / 10.0 }
    Speaker.play(Cue { sound: :bird, loudness: 0.03, pan, remoteness: 0.35, tuning }, 0.0)
  }
}

task pause_when_away {
  loop {
    await Window.wait_for(["blur", "visibilitychange"])
    pause()
  }
}

task flow {
  run while @is_afloat

  var last_frame = await Window.next_frame()
  var unspent_ms = 0.0
  while not @trip.has_landed() {
    now = await Window.next_frame()
    frame_ms = min(now - last_frame, longest_frame_ms)
    last_frame = now
    unspent_ms += frame_ms
    while unspent_ms >= F64(tick_ms) {
      unspent_ms -= F64(tick_ms)
      for event in @trip.tick(@pace) {
        notices.announce_event(event)
        Speaker.play(cue_for(event, @trip), max(0.0, sound_lag_ms - unspent_ms) / 1000.0)
      }
    }

    @camera.follow(@trip.canoe, unspent_ms / F64(tick_ms), frame_ms / 1000.0)
    keep_run()
  }

  land()
}

// A lost pot is saved in the frame that shows it, so no reload is quick enough to get it back. Once
// the last has gone, the run's outcome is settled, and there's nothing more to save.
fn keep_run() {
  before = @run else return
  after = before.after(@trip)
  if after == before { return }
  if before.has_ended() or logbook.record_run(before, @trip) {
    @run = after
  } else {
    open_flood(before.flood)
  }
}

fn land() {
  if @run is none {
    logbook.record(@leg, Score { pots: @trip.pots(), seconds: @trip.seconds() })
  }

  Speaker.play(Cue { sound: :welcome, loudness: 0.35, remoteness: 0.2 }, 0.0)
  if @is_at_sea {
    for (delay_seconds, cue) in sea_music { Speaker.play(cue, delay_seconds) }
  }

  @controls = Controls()
  if @run is some(run) and run.has_ended() { end_run() } else { @stage = :landing }
}
