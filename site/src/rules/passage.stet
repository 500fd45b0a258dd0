// A reach of the flood is a chain of passages, each with one hazard and lookouts of its own. By the
// end of each, the careful paddler is drifting in a known lane and the drums are silent. So nothing
// carries over to the next, and trying each passage alone shows that any chain of them is fair.
import ./hazards { Hazard, Lane, lanes, meter }
import ./river { Current, Drum, River, Side, Stretch, drum_spacing }

// With this short a sight and this long a rest, a far lookout's second warning comes too late.
const sight = 36 * meter
const rest_ms = 2600

// The lanes that a reef can leave open. The way through is never more than two strokes off.
const reef_gaps: List<List<Lane>> = [[0, 3], [1, 4], [2], [0, 4]]

// What a passage asks of a paddler who enters it in the lane `from`.
pub data Obstacle { stretch: Stretch, from: Lane, gaps: List<Lane> = [], current: Side? = none }

// The village is `drums` drums down the passage. The hazard comes into sight `lead` meters down it,
// and any current is `current_lag` meters after that.
pub data Spacing { drums: Int, lead: Int, current_lag: Int = 0 }

// The lane that the lookout's advice leads to.
pub fn Obstacle.way_through(self) -> Lane { @gaps.min_by(gap => (gap - @from).abs()) else @from }

// A reef always blocks her lane, and a current has room to move her before her strokes and after.
pub fn obstacles(stretch: Stretch, from: Lane) -> List<Obstacle> {
  if stretch is :crocodile | :hippo { return [Obstacle { stretch, from }] }
  reefs = reef_gaps.filter(gaps => not gaps.has(from)).map(gaps => Obstacle { stretch, from, gaps })
  if stretch == :reef { return reefs }
  reefs.flat_map(reef => {
    Side.all
      .filter(side => [from, reef.way_through()].all(lane => Lane.of(lane + side.sign) is not none))
      .map(side => Obstacle { ..reef, current: side })
  })
}

// A swept reef's lookout is far enough off that the current comes while her warning is on its way.
pub table spacings(stretch: Stretch) -> List<Spacing> {
  :reef       => grid(2, 14, 1, [0]) + grid(3, 26, 2, [0])
  :swept_reef => grid(3, 22, 2, [4, 6, 8, 10, 12])
  :crocodile  => grid(2, 3, 1, [0])
  :hippo      => grid(2, 14, 1, [0])
}

fn grid(drums: Int, longest_lead: Int, step: Int, current_lags: [Int]) -> List<Spacing> {
  var found = List<Spacing>()
  for lead in 2..=longest_lead by step {
    for current_lag in current_lags { found.push(Spacing { drums, lead, current_lag }) }
  }

  found
}

// A reach as far as it has been laid out, and the names that are left for its villages.
pub type Survey { river: River, names: List<Text> }

// The first lookout says "clear" while the canoe gets under way.
pub fn Survey.new(take names: List<Text>) -> Survey {
  drums: List<Drum> = [Drum { along: 0, bank: :left, village: none }]
  river = River { length: 0, sight, rest_ms, drums, has_sunken_rocks: true }
  var survey = Survey { river, names }
  survey.add_water(1)
  survey
}

pub fn Survey.add_passage(edit self, obstacle: Obstacle, spacing: Spacing) {
  sighted_at = @river.length + spacing.lead * meter
  along = sighted_at + sight
  if obstacle.current is some(toward) {
    @river.currents.push(Current { along: sighted_at + spacing.current_lag * meter, toward })
  }

  match obstacle.stretch {
    :reef | :swept_reef => for lane in lanes {
      if not obstacle.gaps.has(lane) { @river.hazards.push(Hazard { along, danger: :rock(lane) }) }
    }
    :crocodile => @river.hazards.push(Hazard { along, danger: :crocodile })
    :hippo => @river.hazards.push(Hazard { along, danger: :hippo })
  }

  @add_water(spacing.drums)

  // A canoe passes a crocodile at speed, and needs room to hear "clear" and ease off.
  if obstacle.stretch == :crocodile { @add_water(1) }
}

// The landing is far enough past the last hazard that it cuts no message short.
pub fn Survey.finish(take self) -> River {
  @add_water(1)
  take @river
}

// Open water, with a village at the last of its drums.
fn Survey.add_water(edit self, drums: Int) {
  for number in 1..=drums {
    @river.length += drum_spacing
    @river.drums.push(Drum {
      along: @river.length,
      bank: if @river.drums.size % 2 == 0 { :left } else { :right },
      village: if number < drums { none } else { @names.pop() else panic("too few village names") },
    })
  }
}
