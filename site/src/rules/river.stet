// Lays out a leg's river from a seed: its hazards, its currents and the drums along its banks.
import random { Rng }
import ./hazards { Danger, Hazard, Lane, lanes, meter, middle_lane }
import ./legs { Leg, Stretch, stretches_of }

pub const drum_spacing = 26 * meter

const village_names: List<Text> = [
  "Omu", "Tavi", "Senla", "Birri", "Kessa", "Nolo", "Yaru", "Denne", "Ilua", "Wemba",
]

pub table Side | sign: Int {
  left         | -1
  right        | 1
}

// A current does no harm by itself, so lookouts don't report it. It carries the canoe one lane
// over.
pub data Current { along: Int, toward: Side }

// Only a village has a lookout. The drummers in between just pass on what they hear.
pub data Drum { along: Int, bank: Side, village: Text? }

pub data River {
  length: Int,
  // How far ahead of the canoe a lookout can see, and how long she rests after a warning.
  sight: Int,
  rest_ms: Int = 0,
  hazards: List<Hazard> = [],
  currents: List<Current> = [],
  drums: List<Drum> = [],
  has_sunken_rocks: Bool = false,
}

pub fn River.new(leg: Leg, seed: Int) -> River {
  var rng = random.new(seed)
  var river = River { length: 10 * meter, sight: leg.sight_meters * meter, rest_ms: leg.rest_ms }
  var gap: Lane = middle_lane
  for stretch in stretches_of(leg) {
    if stretch == :swept_reef { river.add_current(side_with_room(gap, edit rng)) }
    match stretch {
      :reef | :swept_reef => {
        gap += side_with_room(gap, edit rng).sign
        river.add_reef(gap)
      }
      :crocodile => river.add_animal(:crocodile)
      :hippo => river.add_animal(:hippo)
    }
  }

  river.length += 30 * meter
  river.add_drums(leg.drums_per_lookout, edit rng)
  river
}

fn side_with_room(lane: Lane, edit rng: Rng) -> Side {
  match lane {
    0 => :right
    4 => :left
    else => if rng.chance(0.5) { :left } else { :right }
  }
}

// A reef comes into a lookout's sight only once the canoe is past the hazard before it. Every third
// lane is open, so the way through is never more than two strokes off.
fn River.add_reef(edit self, gap: Lane) {
  @length += @sight + 4 * meter
  for lane in lanes {
    if lane % 3 != gap % 3 {
      @hazards.push(Hazard { along: @length, danger: :rock(lane) })
    }
  }
}

// An animal is in sight along with the reef before it, so the lookout has to choose between them.
fn River.add_animal(edit self, danger: Danger) {
  @length += @sight - 10 * meter
  @hazards.push(Hazard { along: @length, danger })

  // A canoe passes a crocodile at speed, while the drums are still busy with that news.
  if danger == :crocodile { @length += 26 * meter }
}

fn River.add_current(edit self, toward: Side) {
  @currents.push(Current { along: @length + 12 * meter, toward })
}

// The last drum is at the landing, and always has a lookout, so no water goes unwatched.
fn River.add_drums(edit self, drums_per_lookout: Int, edit rng: Rng) {
  var names = copy village_names
  rng.shuffle(edit names)
  last = @length.ceil_div(drum_spacing)
  for number in 0..=last {
    has_lookout = number > 0 and (last - number) % drums_per_lookout == 0
    @drums.push(Drum {
      along: number * @length / last,
      bank: if number % 2 == 0 { :left } else { :right },
      village: if has_lookout { names.pop() else panic("too few village names") } else { none },
    })
  }
}

// In a flood, that's three seconds for each ten meters, rounded up.
pub fn River.seconds_allowed(self) -> Int {
  claim (result - 1) * 10 * meter < 3 * @length <= result * 10 * meter

  (3 * @length).ceil_div(10 * meter)
}

// The lookout who watches this water, which is the next one downstream.
pub fn River.lookout_for(self, along: Int) -> Size? {
  claim if result is some(lookout) {
    @drums.get(lookout) is some(drum) and drum.village is not none and drum.along > along
  }

  claim every number, drum in @drums {
    if drum.village is not none and drum.along > along {
      result is some(lookout) and lookout <= number
    }
  }

  @drums.find_where(drum => drum.village is not none and drum.along > along)
}
