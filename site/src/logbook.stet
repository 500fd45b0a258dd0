// What the browser remembers between visits.
import storage
import ./rules/ledger { Ledger }
import ./rules/legs { Leg }
import ./rules/run { Run }
import ./rules/score { Score }
import ./rules/trip { Trip }

// A slot's own notice of a refused save would cover the paddling buttons.
live captions = storage.slot("captions", false, shows_notice: false)
live scores_by_leg = storage.slot("best-scores", Map<Text, Score>(), shows_notice: false)
live saved_ledger = storage.slot("flood", Ledger(), shows_notice: false)

pub live shows_captions = @captions.value
pub live ledger = @saved_ledger.value
pub live first_unpaddled_leg: Leg? = Leg.all.first_where(leg => best(leg) is none)

pub live has_unsaved_changes =
  @captions.has_failed or @scores_by_leg.has_failed or @saved_ledger.has_failed

pub fn toggle_captions() { @captions.set(not @shows_captions) }

pub fn best(leg: Leg) -> Score? { @scores_by_leg.value.get(leg.name) }

pub fn record(leg: Leg, score: Score) {
  @scores_by_leg.change(it => {
    if it.get(leg.name) is some(known) and not score.is_better_than(known) { return }
    it[leg.name] = score
  })
}

// These two are refused if another tab has moved the run on.
pub fn push_off(run: Run) -> Bool { @saved_ledger.change(it => it.push_off(run)) }

pub fn record_run(run: Run, trip: Trip) -> Bool { @saved_ledger.change(it => it.record(run, trip)) }

pub fn forget_ended_run() { @saved_ledger.change(it => it.forget_ended()) }
