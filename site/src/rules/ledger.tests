import ../testing/trips { drifted_into_hippos }

fn paddle(edit ledger: Ledger, flood: Flood, bumps: Int, has_landed: Bool = true) {
  run = ledger.run_on(flood)
  expect ledger.push_off(run)
  expect ledger.record(run, drifted_into_hippos(bumps, 10, run.pots, has_landed: has_landed))
}

test "a run is kept until it ends, and only an ended one can be the best" {
  var ledger = Ledger()
  for bumps in [1, 3] { paddle(edit ledger, 7, bumps) }
  expect ledger.unfinished() is some(run) and (run.flood, run.reach(), run.pots) == (7, 3, 1)
  expect ledger.best is none
  paddle(edit ledger, 7, 1, has_landed: each(true, false))
  expect ledger.unfinished() is none and ledger.best?.reaches == 2
  ledger.forget_ended()
  expect ledger.run_on(7) == Run(7)
}

test "a worse run leaves the best standing, and one that's replaced doesn't count" {
  var ledger = Ledger()
  for bumps in [0, 5] { paddle(edit ledger, 7, bumps) }
  paddle(edit ledger, 7, 5)
  for _ in 0..4 { paddle(edit ledger, 8, 0) }
  paddle(edit ledger, 9, 0)
  expect ledger.best?.reaches == 1 and ledger.unfinished()?.flood == 9
  for _ in 0..4 { paddle(edit ledger, 9, 1) }
  expect ledger.kept is none and ledger.best?.reaches == 5 and ledger.best?.pots == 1
}

test "what's kept reads back, and a run with more pots than it landed with doesn't" {
  var ledger = Ledger()
  paddle(edit ledger, 7, 1)
  text = `{"kept":{"flood":7,"pots":4,"landings":[{"pots":4,"seconds":5}],"has_met_crest":false}}`
  expect json.encode(ledger) == text and json.try_decode<Ledger>(text) == ledger
  expect json.try_decode<Ledger>(text.replace(`7,"pots":4`, `7,"pots":5`)) is none
}

type Tab = first | second | third
type Move = open | push_off | bump | land

// No tab ever hears of another's saves here, so each acts on what it last saw.
test "however three tabs take turns, every bump that's accepted costs a pot for good" (
  moves: List<(Tab, Move)>,
) {
  var ledger = Ledger(), seen = List.filled(3, Run(7)), pots = 5, reaches = 0
  expect ledger.push_off(Run(7))
  for (tab, move) in moves {
    run = seen[Int(tab)]
    match move {
      :open => seen[Int(tab)] = ledger.run_on(7)
      :push_off => _ = ledger.push_off(run)
      :bump | :land => {
        bumps = if move == :bump { 1 } else { 0 }
        trip = drifted_into_hippos(bumps, 10, run.pots, has_landed: move == :land)
        if not ledger.record(run, trip) { continue }
        if move == :bump { pots -= 1 } else { reaches += 1 }
        seen[Int(tab)] = run.after(trip)
      }
    }

    if pots == 0 or reaches == 5 {
      expect ledger.unfinished() is none and ledger.best?.reaches == reaches
      return
    }

    expect ledger.kept?.pots == pots and ledger.kept?.landings.size == reaches
  }
}
