import ../testing/paddlers { paddle_literally }
import ../testing/trials { fault_of }
import ./hazards { Hazard, Position, meter }
import ./lookout { look }
import ./river { Current }
import ./trip { Trip }

test parse_flood {
  "0"                    => 0
  "7"                    => 7
  "99999"                => 99_999
  "100000"               => none
  "-1"                   => none
  "-0"                   => none
  "+7"                   => none
  "7.0"                  => none
  "x"                    => none
  ""                     => none
  "99999999999999999999" => none
}

test "floods 0 to 49 and 99999 have their hazards, a two-stroke message, and rocks for the literal" {
  set_time_limit(120s)
  for flood in List.filled_by(50, n => n) + [99_999] {
    for reach in 1..=5 { expect fault_of(flood, reach) is none }
  }
}

test "so does any other flood" (flood: Flood, reach: Reach) {
  expect fault_of(flood, reach) is none
}

test "it's stale news that sends the literal paddler onto her first rock" {
  trip = paddle_literally(Trip(reach_river(each(0..10), each(1..=5))), 50)
  rock = trip.mishaps[0].hazard
  warning =
    trip.gossip.delivered.first_where(news => news.message.seen.most_urgent()?.along == rock.along)
  expect warning is some(news) and trip.verdict_on(news) == :stale
}

// Each hazard's distance in meters and its kind, with a reef counting as one.
fn outline(river: River) -> List<(Int, Text)> {
  Set.of(river.hazards.map(hazard => (hazard.along / meter, kind_of(hazard)))).keys()
}

fn kind_of(hazard: Hazard) -> Text {
  match hazard.danger {
    :rock(_) => "reef"
    :crocodile => "crocodile"
    :hippo => "hippo"
  }
}

test "the order, the spacing and the currents differ from flood to flood" {
  rivers = List.filled_by(20, flood => reach_river(flood, 3))
  expect Set.of(rivers.map(river => outline(river).map(it => it.0))).size == 20
  expect Set.of(rivers.map(river => outline(river).map(it => it.1))).size > 10
  expect Set.of(rivers.map(river => river.currents)).size == 20
}

// A kept run and a friend's link both rely on this.
test "a number always gives the same reaches" {
  expect outline(reach_river(7, 1))
    == [(72, "reef"), (120, "reef"), (198, "reef"), (275, "reef"), (325, "crocodile")]
  expect outline(reach_river(7, 2))
    == [(76, "reef"), (147, "hippo"), (214, "reef"), (281, "reef"), (325, "reef"), (396, "reef")]
  expect reach_river(7, 1).currents == [Current { along: 170 * meter, toward: :right }]
  expect List.filled_by(5, n => reach_river(7, n + 1).length / meter) == [390, 442, 598, 546, 676]
}

test "all the water is watched by a village with its own name, and has a way through" (
  flood: Flood,
  reach: Reach,
  meters: u16,
  lane: Lane,
) {
  river = reach_river(flood, reach)
  along = Int(meters) * meter % river.length
  sighting = look(Position { along, lane }, river.hazards, river.sight, is_behind: false)
  expect river.lookout_for(along) is not none
  expect sighting.way_through() is some(open) and (open - lane).abs() <= 2
  expect river.drums.map(drum => drum.along)
    == List.filled_by(river.drums.size, n => n * 26 * meter)
  names = river.drums.filter_map(drum => drum.village)
  expect Set.of(names).size == names.size
}
