// What every river has: hazards, currents, and drums along its banks. legs.stet lays out a leg's
// river, and flood.stet a reach's.
import ./hazards { Hazard, meter }

pub const drum_spacing = 26 * meter

pub table Side | sign: Int {
  left         | -1
  right        | 1
}

// A current does no harm by itself, so lookouts don't report it. It carries the canoe one lane
// over.
pub data Current { along: Int, toward: Side }

// Only a village has a lookout. The drummers in between just pass on what they hear.
pub data Drum { along: Int, bank: Side, village: Text? }

// The pieces that both kinds of river are planned in. A `swept_reef` has a cross-current before it,
// which moves the canoe while the warning is on its way.
pub type Stretch = reef | swept_reef | crocodile | hippo

pub data River {
  length: Int,
  // How far ahead of the canoe a lookout can see, and how long she rests after a warning.
  sight: Int,
  rest_ms: Int = 0,
  hazards: List<Hazard> = [],
  currents: List<Current> = [],
  drums: List<Drum> = [],
  has_sunken_rocks: Bool = false,
}

// The lookout who watches this water, which is the next one downstream.
pub fn River.lookout_for(self, along: Int) -> Size? {
  claim if result is some(lookout) {
    @drums.get(lookout) is some(drum) and drum.village is not none and drum.along > along
  }

  claim every number, drum in @drums {
    if drum.village is not none and drum.along > along {
      result is some(lookout) and lookout <= number
    }
  }

  @drums.find_where(drum => drum.village is not none and drum.along > along)
}
