// How well a leg or a reach went. The two round their times in opposite ways, so their scores are
// never compared.
import json { Json }
import ./canoe { tick_ms }
import ./trip { Trip }

pub data Score { pots: Int, seconds: Int }
pub Score is Json

// A leg's time is rounded down, so it's the last that the river's clock showed.
pub fn leg_score(trip: Trip) -> Score { Score { pots: trip.pots(), seconds: trip.seconds() } }

// A reach's is rounded up, so it's over the time allowed just when the canoe was late.
pub fn reach_score(trip: Trip, pots: Int) -> Score {
  Score { pots, seconds: (trip.ticks * tick_ms).ceil_div(1000) }
}

// Honey counts for more than haste.
pub fn Score.is_better_than(self, other: Score) -> Bool {
  @pots > other.pots or (@pots == other.pots and @seconds < other.seconds)
}

expect Score { pots: 5, seconds: 90 }.is_better_than(Score { pots: 4, seconds: 40 })
expect Score { pots: 4, seconds: 39 }.is_better_than(Score { pots: 4, seconds: 40 })
expect not Score { pots: 4, seconds: 40 }.is_better_than(Score { pots: 4, seconds: 40 })
expect not Score { pots: 3, seconds: 10 }.is_better_than(Score { pots: 4, seconds: 40 })
