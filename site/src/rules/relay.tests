fn play_out(edit relay: Relay) -> List<Beat> {
  var heard = List<Beat>()
  while relay.strike() is some(beat) { heard.push(beat) }
  heard
}

test "every drum in a chain plays what the first one did" (beats: List<Beat>) {
  var relay = Relay(beats, 7)
  for drum in [6, 5, 4] {
    expect play_out(edit relay) == beats
    if relay.is_told() { relay.pass_to(drum) }
  }

  expect play_out(edit relay) == beats
  expect relay.drums() == [7, 6, 5, 4]
}
