import ../testing/paddlers { paddle_carefully }
import ./hazards { Hazard, meter }
import ./river { River }

test "the careful paddler reaches the sea with five pots, on floods 0 to 49 and 99999" {
  set_time_limit(180s)
  reaction_ticks = each(0, 25, 50, 75)
  for flood in List.filled_by(50, n => n) + [99_999] {
    var run = Run(flood)
    while not run.has_ended() {
      run = run.after(paddle_carefully(run.trip(), reaction_ticks))
    }

    expect run.has_reached_sea() and run.pots == 5
  }
}

// A trip of 100 meters that has drifted into that many hippos. It takes 25.4 seconds with none, and
// 1.4 more for each.
fn landed_after(bumps: Int, pots: Pots) -> Trip {
  hazards = List.filled_by(bumps, n => Hazard { along: (n + 1) * 10 * meter, danger: :hippo })
  var trip = Trip(River { length: 100 * meter, sight: 0, hazards }, pots: pots)
  while not trip.has_landed() { _ = trip.tick(:drift) }
  trip
}

fn run_with(bumps_by_reach: [Int]) -> Run {
  var run = Run(7)
  for bumps in bumps_by_reach { run = run.after(landed_after(bumps, run.pots)) }
  run
}

test "a reach is the same however the ones before it were paddled" {
  (perfect, bumpy) = (run_with([0]).trip(), run_with([2]).trip())
  expect perfect.river == bumpy.river and perfect.river == river_of(7, 2)
  expect (perfect.pots(), bumpy.pots()) == (5, 3)
}

test "a reach that's landed with no pot is in the total time, but doesn't count" {
  run = run_with([1, 3, 2])
  expect run.landings.map(it => (it.pots, it.seconds)) == [(4, 27), (1, 30), (0, 29)]
  expect run.has_ended() and not run.has_reached_sea() and run.seconds() == 86
  expect run.outcome() == Outcome { reaches: 2, pots: 0, seconds: 57 }
}

test "the sea takes a pot at the fifth landing" {
  expect not run_with([4, 0, 0, 0]).has_ended()
  expect run_with([4, 0, 0, 0, 0]).has_reached_sea()
  expect run_with([4, 0, 0, 0, 0]).outcome() == Outcome { reaches: 5, pots: 1, seconds: 135 }
  dry = run_with([4, 0, 0, 0, 1])
  expect dry.has_ended() and not dry.has_reached_sea() and dry.outcome().reaches == 4
}

fn creep(take trip: Trip, seconds: Int) -> Trip {
  for _ in 0..50 * seconds { _ = trip.tick(:wait) }
  trip
}

test "the crest takes one pot a reach, even from a paddler who turns back" {
  var run = Run(7)
  for _ in 0..2 {
    expect run.trip().seconds_left() == 117
    run = run.after(creep(run.trip(), 120))
    expect run.pots == 4 and run.reach() == 1
  }

  run = run.after(paddle_carefully(run.trip(), 0))
  expect run.after(creep(run.trip(), 140)).pots == 3
}

test "runs rank by reaches, then by pots, and then by time" {
  worst_first = [
    Outcome { reaches: 3, pots: 0, seconds: 300 },
    Outcome { reaches: 4, pots: 0, seconds: 480 },
    Outcome { reaches: 5, pots: 1, seconds: 660 },
    Outcome { reaches: 5, pots: 2, seconds: 720 },
    Outcome { reaches: 5, pots: 2, seconds: 719 },
  ]
  for i, one in worst_first {
    for j, other in worst_first { expect one.is_better_than(other) == (i > j) }
  }
}
