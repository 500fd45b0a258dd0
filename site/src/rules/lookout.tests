fn rock(along: Int, lane: Lane) -> Hazard { Hazard { along, danger: :rock(lane) } }

// The canoe is at 100, and the lookout can see as far as 150.
fn report_from(lane: Lane, hazards: [Hazard]) -> List<Phrase> {
  look(Position { along: 100, lane }, hazards, 50, is_behind: false).report()
}

test "only what's ahead, in sight and in the canoe's path is reported" {
  expect report_from(2, []) == [:clear]
  expect report_from(2, [rock(100, 2), rock(151, 2), rock(120, 3)]) == [:clear]
  expect report_from(2, [rock(150, 2)]) == [:rock, :left]
}

test "the nearest hazard wins, however they're listed" {
  crocodile = Hazard { along: 130, danger: :crocodile }
  expect report_from(2, [crocodile, rock(120, 2)]) == [:rock, :left]
  expect report_from(2, [rock(140, 2), crocodile]) == [:crocodile, :hurry]
  expect report_from(1, [rock(120, 2), crocodile]) == [:crocodile, :hurry]
}

test "of hazards that are equally near, the fiercest wins" {
  crocodile = Hazard { along: 130, danger: :crocodile }
  hippo = Hazard { along: 130, danger: :hippo }
  expect report_from(2, [rock(130, 2), hippo, crocodile]) == [:hippo, :wait]
  expect report_from(2, [rock(130, 2), crocodile]) == [:crocodile, :hurry]
}

test "she counts the strokes to the nearest open lane" {
  reef = [rock(120, 0), rock(120, 1), rock(120, 3), rock(120, 4)]
  expect report_from(0, reef) == [:rock, :right, :right]
  expect report_from(1, reef) == [:rock, :right]
  expect report_from(4, reef) == [:rock, :left, :left]
  expect report_from(2, [rock(140, 2), rock(110, 1)]) == [:rock, :right]
}

test "with no way through, she warns without advising" {
  expect report_from(2, lanes.map(lane => rock(120, lane))) == [:rock]
}

fn report_when_behind(dangers: [Danger]) -> List<Phrase> {
  hazards = dangers.map(danger => Hazard { along: 150, danger })
  Sighting { position: Position { along: 100, lane: 2 }, hazards, is_behind: true }.report()
}

test report_when_behind {
  []           => [:hurry]
  [:rock(1)]   => [:hurry]
  [:rock(2)]   => [:rock, :left]
  [:crocodile] => [:crocodile, :hurry]
  [:hippo]     => [:hippo, :wait]
}
