// How well a leg went.
import json { Json }

pub data Score { pots: Int, seconds: Int }
pub Score is Json

// Honey counts for more than haste.
pub fn Score.is_better_than(self, other: Score) -> Bool {
  @pots > other.pots or (@pots == other.pots and @seconds < other.seconds)
}

expect Score { pots: 5, seconds: 90 }.is_better_than(Score { pots: 4, seconds: 40 })
expect Score { pots: 4, seconds: 39 }.is_better_than(Score { pots: 4, seconds: 40 })
expect not Score { pots: 4, seconds: 40 }.is_better_than(Score { pots: 4, seconds: 40 })
expect not Score { pots: 3, seconds: 10 }.is_better_than(Score { pots: 4, seconds: 40 })
