test "a flood allows three seconds for each ten meters, rounded up" {
  for (meters, seconds) in [(440, 132), (441, 133), (442, 133), (443, 133), (444, 134)] {
    expect seconds_allowed(River { length: meters * meter, sight: 0 }) == seconds
  }
}
