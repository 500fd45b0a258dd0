// What a lookout makes of the canoe's position, and the phrases that she chooses for it.
import ./hazards { Danger, Hazard, Lane, Position, lanes }
import ./phrases { Phrase }

// All that a lookout knows: where the canoe was, the hazards within her sight ahead of it, and
// whether it was too far behind to drift in before the crest.
pub data Sighting { position: Position, hazards: List<Hazard>, is_behind: Bool }

pub fn look(position: Position, hazards: [Hazard], sight: Int, is_behind: Bool) -> Sighting {
  claim result.position == position and result.is_behind == is_behind
  claim every hazard: Hazard {
    result.hazards.has(hazard)
      == (hazards.has(hazard) and 0 < hazard.along - position.along <= sight)
  }

  farthest = position.along + sight
  Sighting {
    position,
    hazards: hazards.filter(hazard => position.along < hazard.along <= farthest),
    is_behind,
  }
}

table fierceness(danger: Danger) -> Int {
  :rock(_)   => 0
  :crocodile => 1
  :hippo     => 2
}

spec fn is_in_path(hazard: Hazard, position: Position) -> Bool {
  hazard.danger is not :rock(_) or hazard.danger == :rock(position.lane)
}

spec fn is_fiercer(one: Danger, other: Danger) -> Bool {
  (one == :hippo and other != :hippo) or (one == :crocodile and other is :rock(_))
}

spec fn is_more_urgent(one: Hazard, other: Hazard) -> Bool {
  one.along < other.along or (one.along == other.along and is_fiercer(one.danger, other.danger))
}

// The hazard that the canoe would meet first if it held its line. A tie goes to the fiercer one.
pub fn Sighting.most_urgent(self) -> Hazard? {
  claim (result is none) == every hazard in @hazards { not is_in_path(hazard, @position) }
  claim if result is some(urgent) {
    @hazards.has(urgent) and is_in_path(urgent, @position) and every other in @hazards {
      not (is_in_path(other, @position) and is_more_urgent(other, urgent))
    }
  }

  @hazards
    .filter(hazard => hazard.blocks(@position.lane))
    .min_by(hazard => (hazard.along, -fierceness(hazard.danger)))
}

spec fn is_open(lane: Lane, hazards: [Hazard]) -> Bool {
  every hazard in hazards { hazard.danger != :rock(lane) }
}

spec fn is_handier(one: Int, other: Int, from: Lane) -> Bool {
  (one - from).abs() < (other - from).abs() or (one < from and from - one == other - from)
}

// The nearest lane with no rock in sight. A tie goes to the left.
pub fn Sighting.way_through(self) -> Lane? {
  claim if result is some(way) { is_open(way, @hazards) }
  claim every lane: Lane {
    if is_open(lane, @hazards) {
      result is some(way) and not is_handier(lane, way, @position.lane)
    }
  }

  lanes
    .filter(lane => not @hazards.any(hazard => hazard.danger == :rock(lane)))
    .min_by(lane => (lane - @position.lane).abs())
}

fn strokes(from: Lane, to: Lane) -> List<Phrase> {
  if to < from { List.filled(from - to, Phrase.left) } else { List.filled(to - from, Phrase.right) }
}

spec fn lane_after(lane: Lane, advice: [Phrase]) -> Int {
  lane + advice.count(phrase => phrase == :right) - advice.count(phrase => phrase == :left)
}

// She names the most urgent hazard, and then says what to do about it. The crest comes second.
pub fn Sighting.report(self) -> List<Phrase> {
  claim match @most_urgent()?.danger {
    none => result == [if @is_behind { Phrase.hurry } else { :clear }]
    some(:rock(_)) => result.first() == :rock
    some(:crocodile) => result == [:crocodile, :hurry]
    some(:hippo) => result == [:hippo, :wait]
  }

  // "Hurry" by itself is only for a canoe that's behind, and never sends it at a hazard in sight.
  claim if result == [:hurry] {
    @is_behind and every hazard in @hazards { not is_in_path(hazard, @position) }
  }

  // From where she saw the canoe, her advice never leads onto the bank or to a rock in her sight.
  claim 0 <= lane_after(@position.lane, result) <= 4
  claim every hazard in @hazards {
    if result.first() == :rock and result.size > 1 and hazard.danger is :rock(lane) {
      lane != lane_after(@position.lane, result)
    }
  }

  // It's nothing but strokes, all to one side, and no open lane is nearer than where they lead.
  claim if result.first() == :rock {
    every i in 1..result.size { result[i] is :left | :right and result[i] == result[1] }
  }

  claim every lane: Lane {
    if result.first() == :rock and is_open(lane, @hazards) {
      not is_handier(lane, lane_after(@position.lane, result), @position.lane)
    }
  }

  // She leaves out the advice only if every lane has a rock in it.
  claim if result == [:rock] {
    every lane: Lane { not is_open(lane, @hazards) }
  }

  hazard = @most_urgent() else return [if @is_behind { :hurry } else { :clear }]
  match hazard.danger {
    :rock(_) => [Phrase.rock] + strokes(@position.lane, @way_through() else @position.lane)
    :crocodile => [:crocodile, :hurry]
    :hippo => [:hippo, :wait]
  }
}
