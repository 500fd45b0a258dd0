// For drawing things that should look unplanned, in the scene and on the map.

// A number from 0 to 1 that looks random, but is always the same for the same `n`.
pub fn scatter(n: Int) -> F64 { ((F64(n) * 12.9898).sin() * 43758.5453).floor_mod(1.0) }
