// Where the paddler is, and the ways from one stage to the next.
import ./address
import ./boat
import ./helm
import ./logbook
import ./notices
import ./rules/course { Course }
import ./rules/flood { Flood, flood_count }
import ./rules/legs { Leg }
import ./rules/river { Side }
import ./sound/cues { Cue, sea_music }
import ./sound/speaker { Speaker }

// Only a run down a flood has an ending.
pub type Stage = title | jetty | river | landing | ending

pub var stage = Stage.title
pub var course = Course.leg(:dawn, 0)
pub var is_paused = false

// The title screen shows the last leg that was chosen, even if a flood has come since.
var backdrop = @course

pub live is_afloat = @stage == :river and not @is_paused

task follow_link { moor(address.linked_course() else return) }

pub fn choose(leg: Leg) { moor(:leg(leg, Random.below(100_000))) }

// A new flood is neither the one just paddled nor the kept run's, which would be continued.
pub fn choose_flood() {
  loop {
    flood = Random.below(flood_count)
    was_just_paddled = @course is :flood(run) and run.flood == flood
    if not was_just_paddled and flood != logbook.ledger.kept?.flood { return open_flood(flood) }
  }
}

pub fn open_flood(flood: Flood) { moor(logbook.course_of(flood)) }

pub fn start_over() { moor(@course) }

// Goes where a reload would, once another tab has moved the run on.
pub fn catch_up() { moor(logbook.latest(@course)) }

fn moor(course: Course) {
  if course is :leg(_, _) { @backdrop = course }
  load_canoe(course)
  step_ashore(:jetty)
  address.show(course)
}

pub fn leave() {
  load_canoe(@backdrop)
  @stage = :title
  address.clear()
}

fn load_canoe(course: Course) {
  @course = course
  boat.load(course.trip())
  helm.let_go()
  notices.announce("")
}

// A run that has ended has its ending in place of a jetty or a landing.
fn step_ashore(stage: Stage) {
  if @course.has_ended() {
    logbook.forget_ended_run()
    @stage = :ending
  } else {
    @stage = stage
  }
}

pub fn push_off() {
  if not logbook.push_off(@course) { return catch_up() }
  @stage = :river
  resume()
  warn_if_silent()
}

action warn_if_silent() {
  restart if running

  if await Speaker.switch_on() is :no_sound and not logbook.shows_captions {
    notices.announce("There's no sound here. Switch captions on.")
  }
}

// A key that's let go during the pause may never be reported, so nothing counts as held.
pub fn pause() {
  @is_paused = @stage == :river
  helm.let_go()
}

pub fn resume() { @is_paused = false }

pub fn stroke(side: Side) {
  if @is_afloat { boat.stroke(side) }
}

// Brings the logbook and the course up to date with the trip.
pub fn take_stock() {
  if not logbook.record(@course, boat.trip) { return catch_up() }
  after = @course.after(boat.trip)
  if after != @course { @course = after }
}

pub fn land() {
  Speaker.play(Cue { sound: :welcome, loudness: 0.35, remoteness: 0.2 }, 0.0)
  if @course.has_reached_sea() {
    for (delay_seconds, cue) in sea_music { Speaker.play(cue, delay_seconds) }
  }

  helm.let_go()
  step_ashore(:landing)
}
