// Keeps a trip's drumbeats apart. Played together, nobody could tell which came first.
import ../rules/gossip { beat_ms }

// Beats pile up this far only if the speaker's clock has stopped, as it does for a phone call.
const longest_wait_ms = 1000

pub type Turns { pub readonly latest_ms: Int? = none }

pub fn Turns.new() -> Turns { Turns {} }

// When to play a beat that's wanted at that time. It's none if the beat would be too old by then.
pub fn Turns.book(edit self, wanted_ms: Int) -> Int? {
  claim @latest_ms == if result is none { old @latest_ms } else { result }

  // No beat is early, over a second late, or within 0.2 seconds of the one before.
  claim if result is some(start) { wanted_ms <= start <= wanted_ms + 1000 }
  claim if result is some(start) and old @latest_ms is some(before) { start >= before + 200 }

  // It's moved or left out only where that leaves no choice.
  claim if result != wanted_ms {
    old @latest_ms is some(before)
      and if result is some(start) { start == before + 200 } else { before > wanted_ms + 800 }
  }

  start = if @latest_ms is some(before) { max(wanted_ms, before + beat_ms) } else { wanted_ms }
  if start - wanted_ms > longest_wait_ms { return none }
  @latest_ms = start
  start
}

test "beats don't pile up behind a clock that has stopped, and are on time once it has run on" {
  var turns = Turns()
  starts = List.filled_by(8, _ => turns.book(5000))
  expect starts == [5000, 5200, 5400, 5600, 5800, 6000, none, none]
  expect turns.book(6100) == 6200
  expect turns.book(6500) == 6500
}
