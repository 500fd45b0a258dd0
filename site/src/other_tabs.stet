// If another tab moves the run on or replaces it, this one goes where a reload would take it.
import ./logbook
import ./voyage

task follow_other_tabs {
  restart on logbook.ledger.kept

  :flood(seen) = voyage.course else return
  is_out_of_date = match voyage.stage {
    :jetty => logbook.ledger.run_on(seen.flood) != seen
    :river => logbook.ledger.kept != seen and not seen.has_ended()
    else => false
  }

  if is_out_of_date { voyage.catch_up() }
}
