expect encode([:rock, :left]) == [:high, :low, :high, :low, :low]
expect decode([]) == []

test "a phrase isn't read until its last beat" {
  expect decode([:high, :low]) == []
  expect decode([:high, :low, :high]) == [:rock]
  expect decode([:high, :low, :high, :high]) == [:rock]
  expect decode([:high, :low, :high, :high, :high]) == [:rock, :right]
}

test "any drumming at all says something, with at most three beats left over" (beats: List<Beat>) {
  understood = encode(decode(beats))
  expect beats.starts_with(understood)
  expect beats.size - understood.size <= 3
}
