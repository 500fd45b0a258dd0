// The four legs of the journey, and how a seed lays out a river for one. Each adds something to
// learn, and has its lookouts farther apart.
import random { Rng }
import ./hazards { Danger, Hazard, Lane, lanes, meter, middle_lane }
import ./phrases { Phrase }
import ./river { Current, Drum, River, Side, Stretch, drum_spacing }

// Whether a warning can arrive in time depends on these numbers, and fairness.tests checks them.
pub table Leg | title: Str | landing: Str | drums_per_lookout: Int | sight_meters: Int
    | rest_ms: Int {
  dawn  | "The Shallows"    | "Heron Landing"    | 2 | 36 | 2600
  noon  | "Crocodile Bend"  | "Fig Tree Landing" | 3 | 42 | 2200
  dusk  | "The Hippo Pools" | "Salt Landing"     | 4 | 48 | 1800
  night | "The Long Dark"   | "Lantern Landing"  | 5 | 58 | 1800
}

pub table new_phrases(leg: Leg) -> List<Phrase> {
  :dawn  => [:rock, :left, :right, :clear]
  :noon  => [:crocodile, :hurry]
  :dusk  => [:hippo, :wait]
  :night => []
}

// Every phrase that can be heard on this leg.
pub fn Leg.phrases(self) -> List<Phrase> {
  Leg.all[..Int(self) + 1].flat_map(leg => new_phrases(leg))
}

pub fn Leg.next(self) -> Leg? { Leg.all.get(Int(self) + 1) }

table leg_stretches(leg: Leg) -> List<Stretch> {
  :dawn  => [:reef, :reef, :reef, :reef, :reef]
  :noon  => [:reef, :crocodile, :reef, :reef, :crocodile, :reef, :reef]
  :dusk  => [:reef, :hippo, :swept_reef, :crocodile, :reef, :hippo, :swept_reef, :reef]
  :night => [:reef, :swept_reef, :crocodile, :swept_reef, :hippo, :reef, :swept_reef, :crocodile, :swept_reef, :reef]
}

const leg_villages: List<Text> = [
  "Omu", "Tavi", "Senla", "Birri", "Kessa", "Nolo", "Yaru", "Denne", "Ilua", "Wemba",
]

pub fn leg_river(leg: Leg, seed: Int) -> River {
  var rng = random.new(seed)
  var river = River { length: 10 * meter, sight: leg.sight_meters * meter, rest_ms: leg.rest_ms }
  var gap: Lane = middle_lane
  for stretch in leg_stretches(leg) {
    if stretch == :swept_reef { add_current(edit river, side_with_room(gap, edit rng)) }
    match stretch {
      :reef | :swept_reef => {
        gap += side_with_room(gap, edit rng).sign
        add_reef(edit river, gap)
      }
      :crocodile => add_animal(edit river, :crocodile)
      :hippo => add_animal(edit river, :hippo)
    }
  }

  river.length += 30 * meter
  add_drums(edit river, leg.drums_per_lookout, edit rng)
  river
}

fn side_with_room(lane: Lane, edit rng: Rng) -> Side {
  match lane {
    0 => :right
    4 => :left
    else => if rng.chance(0.5) { :left } else { :right }
  }
}

// A reef comes into a lookout's sight only once the canoe is past the hazard before it. Every third
// lane is open, so the way through is never more than two strokes off.
fn add_reef(edit river: River, gap: Lane) {
  river.length += river.sight + 4 * meter
  for lane in lanes {
    if lane % 3 != gap % 3 {
      river.hazards.push(Hazard { along: river.length, danger: :rock(lane) })
    }
  }
}

// An animal is in sight along with the reef before it, so the lookout has to choose between them.
fn add_animal(edit river: River, danger: Danger) {
  river.length += river.sight - 10 * meter
  river.hazards.push(Hazard { along: river.length, danger })

  // A canoe passes a crocodile at speed, while the drums are still busy with that news.
  if danger == :crocodile { river.length += 26 * meter }
}

fn add_current(edit river: River, toward: Side) {
  river.currents.push(Current { along: river.length + 12 * meter, toward })
}

// The last drum is at the landing, and always has a lookout, so no water goes unwatched.
fn add_drums(edit river: River, drums_per_lookout: Int, edit rng: Rng) {
  var names = copy leg_villages
  rng.shuffle(edit names)
  last = river.length.ceil_div(drum_spacing)
  for number in 0..=last {
    has_lookout = number > 0 and (last - number) % drums_per_lookout == 0
    river.drums.push(Drum {
      along: number * river.length / last,
      bank: if number % 2 == 0 { :left } else { :right },
      village: if has_lookout { names.pop() else panic("too few village names") } else { none },
    })
  }
}
