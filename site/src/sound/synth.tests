// How much of a frequency there is in a sound.
fn strength_at(sound: [F32], hertz: Int) -> F64 {
  var sine = 0.0, cosine = 0.0
  for n, sample in sound {
    angle = tau * F64(hertz * n) / sample_rate
    sine += F64(sample) * angle.sin()
    cosine += F64(sample) * angle.cos()
  }

  sine.hypot(cosine)
}

fn pitch_of(sound: Sound) -> Int? {
  heard = samples(sound)
  List.filled_by(40, n => 25 * (n + 1)).max_by(hertz => strength_at(heard, hertz))
}

test "the high drum is an octave above the low one" {
  expect pitch_of(:low_drum) == 175
  expect pitch_of(:high_drum) == 350
}

test "a beat has mostly died away by the time of the next" {
  beat = samples(each(:low_drum, :high_drum))
  expect beat[6400..].all(sample => sample.abs() < 0.12)
}

test "the bell has next to nothing of a drum's pitch, and holds a note where a bird slides" {
  (bell, bird) = (samples(:bell), samples(:bird))
  for hertz in 150..=400 by 10 {
    expect 300.0 * strength_at(bell, hertz) < strength_at(bell, 1480)
  }

  // These are two stretches of 30 ms, within the bird's first chirp.
  notes = List.filled_by(100, n => 1000 + 20 * n)
  for (sound, is_steady) in [(bell, true), (bird, false)] {
    early = notes.max_by(hertz => strength_at(sound[2240..3200], hertz))
    late = notes.max_by(hertz => strength_at(sound[3840..4800], hertz))
    expect (early == late) == is_steady
  }
}

test "at a drum's pitch, the whole of the crest is 20 decibels weaker than one beat" {
  (breaker, low, high) = (samples(:breaker), samples(:low_drum), samples(:high_drum))
  for hertz in 150..=400 by 10 {
    expect 10.0 * strength_at(breaker, hertz) < min(strength_at(low, 175), strength_at(high, 350))
  }
}

test "every sound can be heard, and none is clipped" {
  for sound in Sound.all {
    heard = samples(sound)
    expect heard.all(sample => sample.abs() <= 1.0) and heard.any(sample => sample.abs() > 0.3)
  }
}
