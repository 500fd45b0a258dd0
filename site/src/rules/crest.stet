// How long a reach of the Flood allows before the crest comes. A leg has no crest, and no limit.
import ./hazards { meter }
import ./river { River }

// That's three seconds for each ten meters, rounded up.
pub fn seconds_allowed(river: River) -> Int {
  claim (result - 1) * 10 * meter < 3 * river.length <= result * 10 * meter

  (3 * river.length).ceil_div(10 * meter)
}
