// Lays out the five reaches of a flood from its number.
import random { Rng }
import ./hazards { Lane, middle_lane }
import ./passage { Obstacle, Survey, obstacles, spacings }
import ./river { River, Stretch }

pub const reach_count = 5
pub const flood_count = 100_000

pub type Flood = Int where 0 <= it < flood_count
pub type Reach = Int where 1 <= it <= reach_count

const flood_villages: List<Text> = [
  "Adu", "Belo", "Chima", "Doru", "Esi", "Fela", "Gomi", "Halu", "Jemba", "Kiro", "Lusa", "Mabi",
  "Neru",
]

pub fn parse_flood(text: Str) -> Flood? { Flood.of(try text.parse_digits(10)) }

pub fn reach_river(flood: Flood, reach: Reach) -> River {
  var rng = random.stream(flood, reach)
  var names = copy flood_villages
  rng.shuffle(edit names)
  var survey = Survey(names)
  for obstacle in plan(reach, edit rng) {
    survey.add_passage(obstacle, one_of(spacings(obstacle.stretch), edit rng))
  }

  survey.finish()
}

// No reach has more hippos than its time allows the careful paddler to wait for.
table reach_stretches(reach: Reach, animal: Stretch) -> List<Stretch> {
  1 | _ => [:reef, :reef, :reef, :swept_reef, animal]
  2 | _ => [:reef, :reef, :reef, :swept_reef, :swept_reef, animal]
  3 | _ => [:reef, :reef, :reef, :swept_reef, :swept_reef, :crocodile, animal]
  4 | _ => [:reef, :reef, :reef, :swept_reef, :swept_reef, :swept_reef, :hippo, animal]
  _ | _ => [:reef, :reef, :reef, :swept_reef, :swept_reef, :swept_reef, :crocodile, :hippo, animal]
}

// Any order is fair, so this draws them until one is also a test of the paddler.
fn plan(reach: Reach, edit rng: Rng) -> List<Obstacle> {
  var stretches = reach_stretches(reach, one_of([Stretch.crocodile, :hippo], edit rng))
  loop {
    rng.shuffle(edit stretches)
    var drawn = List<Obstacle>(), lane: Lane = middle_lane
    for stretch in stretches {
      obstacle = one_of(obstacles(stretch, lane), edit rng)
      lane = obstacle.way_through()
      drawn.push(obstacle)
    }

    if drawn.any(it => (it.way_through() - it.from).abs() == 2)
        and rocks_hit_literally(drawn) >= (if reach < 3 { 1 } else { 2 }) {
      return drawn
    }
  }
}

// The literal paddler is sure to hit a swept reef if she comes to it in the careful one's lane.
// After that she may be in any lane, until a reef with just one gap brings the two together.
fn rocks_hit_literally(drawn: [Obstacle]) -> Int {
  var hits = 0, is_in_line = true
  for obstacle in drawn {
    if obstacle.current is not none {
      if is_in_line { hits += 1 }
      is_in_line = false
    } else if obstacle.gaps.size == 1 {
      is_in_line = true
    }
  }

  hits
}

// A flood has to stay the same for good, which `random` promises of `below` but not of `choice`.
fn one_of<T: Copy>(choices: [T], edit rng: Rng) -> T { choices[rng.below(choices.size)] }
