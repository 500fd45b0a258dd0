import ../testing/paddlers { paddle_carefully }
import ../testing/trips { drifted_into_hippos, paddle_for }

test "the careful paddler reaches the sea with five pots, on floods 0 to 49 and 99999" {
  set_time_limit(180s)
  reaction_ticks = each(0, 25, 50, 75)
  for flood in List.filled_by(50, n => n) + [99_999] {
    var run = Run(flood)
    while not run.has_ended() {
      run = run.after(paddle_carefully(run.trip(), reaction_ticks))
    }

    expect run.has_reached_sea() and run.pots == 5
  }
}

// Each reach is 100 meters, and takes 25.4 seconds with no bump, and 1.4 more for each.
fn run_with(bumps_by_reach: [Int]) -> Run {
  var run = Run(7)
  for bumps in bumps_by_reach { run = run.after(drifted_into_hippos(bumps, 100, run.pots)) }
  run
}

test "a reach is the same however the ones before it were paddled" {
  (perfect, bumpy) = (run_with([0]).trip(), run_with([2]).trip())
  expect perfect.river == bumpy.river and perfect.river == reach_river(7, 2)
  expect (perfect.pots(), bumpy.pots()) == (5, 3)
}

test "a reach that's landed with no pot is in the total time, but doesn't count" {
  run = run_with([1, 3, 2])
  expect run.landings.map(it => (it.pots, it.seconds)) == [(4, 27), (1, 30), (0, 29)]
  expect run.has_ended() and not run.has_reached_sea() and run.seconds() == 86
  expect run.outcome() == Outcome { reaches: 2, pots: 0, seconds: 57 }
}

test "the sea takes a pot at the fifth landing" {
  expect not run_with([4, 0, 0, 0]).has_ended()
  expect run_with([4, 0, 0, 0, 0]).has_reached_sea()
  expect run_with([4, 0, 0, 0, 0]).outcome() == Outcome { reaches: 5, pots: 1, seconds: 135 }
  dry = run_with([4, 0, 0, 0, 1])
  expect dry.has_ended() and not dry.has_reached_sea() and dry.outcome().reaches == 4
}

test "the crest takes one pot a reach, even from a paddler who turns back" {
  var run = Run(7)
  for _ in 0..2 {
    var trip = run.trip()
    expect trip.seconds_left() == 117
    _ = paddle_for(edit trip, 120s, :wait)
    run = run.after(trip)
    expect run.pots == 4 and run.reach() == 1
  }

  run = run.after(paddle_carefully(run.trip(), 0))
  var second_reach = run.trip()
  _ = paddle_for(edit second_reach, 140s, :wait)
  expect run.after(second_reach).pots == 3
}

test "runs rank by reaches, then by pots, and then by time" {
  worst_first = [
    Outcome { reaches: 3, pots: 0, seconds: 300 },
    Outcome { reaches: 4, pots: 0, seconds: 480 },
    Outcome { reaches: 5, pots: 1, seconds: 660 },
    Outcome { reaches: 5, pots: 2, seconds: 720 },
    Outcome { reaches: 5, pots: 2, seconds: 719 },
  ]
  for i, one in worst_first {
    for j, other in worst_first { expect one.is_better_than(other) == (i > j) }
  }
}
