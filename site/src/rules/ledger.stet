// What the browser keeps of the Flood. All its tabs share this, so a tab says which run it has
// `seen`, and is refused if another tab has moved on from there.
import json { Json }
import ./flood { Flood, reach_count }
import ./run { Outcome, Run }
import ./trip { Trip }

// A run that loses its last pot mid-reach has ended, but is kept until the paddler has been told.
pub type Ledger { pub readonly kept: Run?, pub readonly best: Outcome? }
  claim if @kept is some(run) { run.landings.size < reach_count }

pub Ledger is Json

pub fn Ledger.new() -> Ledger { Ledger { kept: none, best: none } }

pub fn Ledger.unfinished(self) -> Run? {
  if @kept is some(run) and not run.has_ended() { run } else { none }
}

// Where a link to that flood leads.
pub fn Ledger.run_on(self, flood: Flood) -> Run {
  claim if @kept is some(run) and run.flood == flood { result == run } else { result == Run(flood) }

  if @kept is some(run) and run.flood == flood { run } else { Run(flood) }
}

pub fn Ledger.push_off(edit self, seen: Run) -> Bool {
  claim result == (seen == old @run_on(seen.flood))
  claim @kept == (if result { some(seen) } else { old @kept }) and @best == old @best

  // Pushing off again gives no pot back.
  claim if old @kept is some(before) and before.flood == seen.flood { @kept == before }

  if seen != @run_on(seen.flood) { return false }
  @kept = seen
  true
}

// Takes in what the trip has cost so far, and its landing.
pub fn Ledger.record(edit self, seen: Run, trip: Trip) -> Bool {
  claim result == (old @kept == seen)
  claim if result {
    run = seen.after(trip)
    is_best = run.has_ended()
      and (if old @best is some(best) { run.outcome().is_better_than(best) } else { true })
    @kept == (if run.has_ended() and trip.has_landed() { none } else { some(run) })
      and @best == (if is_best { some(run.outcome()) } else { old @best })
  } else {
    identical(self, old self)
  }

  // Whatever any tab reports, no pot comes back, and no run comes back once it has gone.
  claim if @kept is some(run) {
    old @kept is some(before) and run.flood == before.flood and run.pots <= before.pots
  }

  if @kept != seen { return false }
  run = seen.after(trip)
  if run.has_ended() and (@best.map(best => run.outcome().is_better_than(best)) else true) {
    @best = run.outcome()
  }

  @kept = if run.has_ended() and trip.has_landed() { none } else { run }
  true
}

pub fn Ledger.forget_ended(edit self) {
  claim @kept == (if old @kept is some(run) and run.pots > 0 { old @kept } else { none })
  claim @best == old @best

  @kept = @unfinished()
}
