// What the browser remembers between visits.
import storage
import ./rules/course { Course }
import ./rules/flood { Flood }
import ./rules/ledger { Ledger }
import ./rules/legs { Leg }
import ./rules/score { Score, leg_score }
import ./rules/trip { Trip }

// A slot's own notice of a refused save would cover the paddling buttons.
live captions = storage.slot("captions", false, shows_notice: false)
live scores_by_leg = storage.slot("best-scores", Map<Text, Score>(), shows_notice: false)
live saved_ledger = storage.slot("flood", Ledger(), shows_notice: false)

pub live shows_captions = @captions.value
pub live ledger = @saved_ledger.value
pub live first_unpaddled_leg: Leg? = Leg.all.first_where(leg => best(leg) is none)

pub live has_unsaved_changes =
  @captions.has_failed or @scores_by_leg.has_failed or @saved_ledger.has_failed

pub fn toggle_captions() { @captions.set(not @shows_captions) }

pub fn best(leg: Leg) -> Score? { @scores_by_leg.value.get(leg.name) }

// The kept run if it's on that flood, and otherwise a new one.
pub fn course_of(flood: Flood) -> Course { :flood(@ledger.run_on(flood)) }

// Where a reload would lead from that course.
pub fn latest(course: Course) -> Course {
  if course is :flood(run) { course_of(run.flood) } else { course }
}

// This is refused if another tab has moved the run on.
pub fn push_off(course: Course) -> Bool {
  :flood(run) = course else return true
  @saved_ledger.change(it => it.push_off(run))
}

// Saves what the trip has changed, which for a leg is nothing until the landing. This too is
// refused if another tab has moved the run on.
pub fn record(course: Course, trip: Trip) -> Bool {
  match course {
    :leg(leg, _) => {
      if trip.has_landed() { record_best(leg, leg_score(trip)) }
      true
    }
    :flood(run) => {
      // Once the last pot has gone, the run's outcome is settled, and there's nothing more to save.
      if run.has_ended() or run.after(trip) == run { return true }
      @saved_ledger.change(it => it.record(run, trip))
    }
  }
}

fn record_best(leg: Leg, score: Score) {
  @scores_by_leg.change(it => {
    if it.get(leg.name) is some(known) and not score.is_better_than(known) { return }
    it[leg.name] = score
  })
}

pub fn forget_ended_run() { @saved_ledger.change(it => it.forget_ended()) }
