// Puts the trip's facts into words.

pub fn clock(seconds: Int) -> Text { "{seconds / 60}:{(seconds % 60).zero_pad(2)}" }

expect clock(59) == "0:59" and clock(125) == "2:05"
