// The trip that's under way, what the paddler is doing, and the clock that drives them.
import router
import ./logbook
import ./notices
import ./rules/canoe { Pace, tick_ms }
import ./rules/controls { Control, Controls }
import ./rules/course { Course }
import ./rules/flood { Flood, flood_count, parse_flood }
import ./rules/legs { Leg }
import ./rules/river { Side }
import ./scene/bow { Stroke }
import ./scene/camera { Camera }
import ./sound/cues { Cue, cue_for, sea_music }
import ./sound/speaker { Speaker }

// A frame that takes longer than this slows the river down, so that a stall can't wreck the canoe.
const longest_frame_ms = 250.0

// Each sound is played this long after its tick, so that the rhythm doesn't depend on the frames.
const sound_lag_ms = 40.0

pub type Stage = title | jetty | river | landing | ending

pub var stage = Stage.title
pub var course = Course.leg(:dawn, 0)
pub var trip = @course.trip()
pub var camera = Camera {}
pub var last_stroke: Stroke? = none
pub var is_paused = false
var controls = Controls()

// The title screen shows the last leg that was chosen, even if a flood has come since.
var backdrop = @course

pub live pace = @controls.pace()
pub live is_afloat = @stage == :river and not @is_paused

// The address names the river, so that a link to it gives a friend the same rocks.
task follow_link {
  if router.query("flood") is some(number) { return open_flood(parse_flood(number) else return) }
  linked_leg = Leg.from_name(router.query("leg") else "") else return
  moor(:leg(linked_leg, (router.query("river") else "").to_int() else return))
}

// If another tab moves the run on or replaces it, this one goes where a reload would take it.
task follow_other_tabs {
  restart on logbook.ledger.kept

  :flood(seen) = @course else return
  is_out_of_date = match @stage {
    :jetty => logbook.ledger.run_on(seen.flood) != seen
    :river => logbook.ledger.kept != seen and not seen.has_ended()
    else => false
  }

  if is_out_of_date { catch_up() }
}

pub fn choose(leg: Leg) { moor(:leg(leg, Random.below(100_000))) }

// A new flood is neither the one just paddled nor the kept run's, which would be continued.
pub fn choose_flood() {
  loop {
    flood = Random.below(flood_count)
    was_just_paddled = @course is :flood(run) and run.flood == flood
    if not was_just_paddled and flood != logbook.ledger.kept?.flood { return open_flood(flood) }
  }
}

pub fn open_flood(flood: Flood) { moor(logbook.course_of(flood)) }

pub fn start_over() { moor(@course) }

// Goes where a reload would, once another tab has moved the run on.
fn catch_up() { moor(logbook.latest(@course)) }

fn moor(course: Course) {
  if course is :leg(_, _) { @backdrop = course }
  load_canoe(course)
  step_ashore(:jetty)
  match course {
    :leg(leg, seed) => router.replace("?leg={leg.name}&river={seed}")
    :flood(run) => router.replace("?flood={run.flood}")
  }
}

// A run that has ended has its ending in place of a jetty or a landing.
fn step_ashore(stage: Stage) {
  if @course.has_ended() {
    logbook.forget_ended_run()
    @stage = :ending
  } else {
    @stage = stage
  }
}

pub fn leave() {
  load_canoe(@backdrop)
  @stage = :title
  router.replace("?")
}

fn load_canoe(course: Course) {
  @course = course
  @trip = course.trip()
  @camera = Camera {}
  @last_stroke = none
  @controls = Controls()
  notices.announce("")
}

pub fn push_off() {
  if not logbook.push_off(@course) { return catch_up() }
  @stage = :river
  resume()
  warn_if_silent()
}

action warn_if_silent() {
  restart if running

  if await Speaker.switch_on() is :no_sound and not logbook.shows_captions {
    notices.announce("There's no sound here. Switch captions on.")
  }
}

// A key that's let go during the pause may never be reported, so nothing counts as held.
pub fn pause() {
  @is_paused = @stage == :river
  @controls = Controls()
}

pub fn resume() { @is_paused = false }

pub fn hold(control: Control, wanted: Pace, is_repeat: Bool = false) {
  @controls.hold(control, wanted, is_repeat)
}

pub fn release(control: Control) { @controls.release(control) }

pub fn release_keys() { @controls.release_keys() }

pub fn switch(wanted: Pace) { @controls.switch(wanted) }

pub fn stroke(side: Side) {
  if not @is_afloat or @trip.canoe.is_dazed() { return }
  if @trip.stroke(side) {
    dip_paddle(side)
  } else {
    notices.announce("There are only reeds that way.")
  }
}

fn dip_paddle(side: Side) {
  @last_stroke = Stroke { number: (@last_stroke?.number else 0) + 1, side }
  Speaker.play(Cue { sound: :splash, loudness: 0.16, pan: 0.6 * F64(side.sign) }, 0.0)
}

task paddle_hard {
  run while @is_afloat and @pace != :drift

  loop {
    dip_paddle(if @last_stroke?.side == :left { :right } else { :left })
    await sleep(if @pace == :hurry { 600ms } else { 1400ms })
  }
}

task murmur {
  restart on @is_afloat, @pace

  Speaker.set_river_loudness(if @is_afloat { 0.08 + F64(@pace.speed) / 1000.0 } else { 0.0 })
}

task birdsong {
  run while @is_afloat

  loop {
    await sleep(6s + 1s * Random.below(10))
    pan = F64(Random.below(19) - 9) / 10.0
    tuning = if @course.is_at_night() { 0.4 } else { 0.8 + F64(Random.below(5)) / 10.0 }
    Speaker.play(Cue { sound: :bird, loudness: 0.03, pan, remoteness: 0.35, tuning }, 0.0)
  }
}

task pause_when_away {
  loop {
    await Window.wait_for(["blur", "visibilitychange"])
    pause()
  }
}

task flow {
  run while @is_afloat

  var last_frame = await Window.next_frame()
  var unspent_ms = 0.0
  while not @trip.has_landed() {
    now = await Window.next_frame()
    frame_ms = min(now - last_frame, longest_frame_ms)
    last_frame = now
    unspent_ms += frame_ms
    while unspent_ms >= F64(tick_ms) {
      unspent_ms -= F64(tick_ms)
      for event in @trip.tick(@pace) {
        notices.announce_event(event)
        Speaker.play(cue_for(event, @trip), max(0.0, sound_lag_ms - unspent_ms) / 1000.0)
      }
    }

    @camera.follow(@trip.canoe, unspent_ms / F64(tick_ms), frame_ms / 1000.0)
    take_stock()
  }

  land()
}

// A lost pot is saved in the frame that shows it, so no reload is quick enough to get it back.
fn take_stock() {
  if not logbook.record(@course, @trip) { return catch_up() }
  after = @course.after(@trip)
  if after != @course { @course = after }
}

fn land() {
  Speaker.play(Cue { sound: :welcome, loudness: 0.35, remoteness: 0.2 }, 0.0)
  if @course.has_reached_sea() {
    for (delay_seconds, cue) in sea_music { Speaker.play(cue, delay_seconds) }
  }

  @controls = Controls()
  step_ashore(:landing)
}
