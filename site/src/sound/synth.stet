// Works out every sound in the game, sample by sample.
import math { pi, tau }
import random

pub const sample_rate = 32000.0

pub type Sound =
  | low_drum
  | high_drum
  | bell
  | splash
  | swirl
  | crash
  | snap
  | grunt
  | breaker
  | bird
  | welcome
  | river

// A drumskin's modes: each one's frequency as a multiple of the lowest, its strength, and how fast
// it dies away.
const drum_modes = [
  (1.0, 1.0, 1.0), (1.59, 0.3, 2.2), (2.0, 0.32, 1.6), (2.65, 0.12, 3.5), (3.0, 0.1, 3.0),
]

// A bell's modes, in the same form. They're all far above the drums', so they hide no beat.
const bell_modes = [(1.0, 1.0, 1.0), (1.51, 0.45, 1.3), (2.76, 0.4, 1.6), (4.07, 0.15, 2.5)]

// White noise, by Park and Miller's generator. It's much quicker in a browser than `random` is.
type Hiss { state: F64 }

fn Hiss.next(edit self) -> F64 {
  modulus = 2147483647.0
  @state = (@state * 16807.0).floor_mod(modulus)
  2.0 * @state / modulus - 1.0
}

pub fn samples(sound: Sound) -> List<F32> {
  finish(match sound {
    :low_drum => drum(174.0, 11.0)
    :high_drum => drum(348.0, 15.0)
    :bell => bell()
    :splash => wash(0.5, 1300.0)
    :swirl => wash(1.5, 700.0)
    :crash => mix(mix(drum(62.0, 7.0), burst(0.7, 900.0, 7.0)), shards())
    :snap => mix(burst(0.3, 4000.0, 45.0), wash(0.6, 900.0))
    :grunt => grunt()
    :breaker => breaker()
    :bird => bird()
    :welcome => welcome()
    :river => return river().map(sample => F32(sample))
  })
}

// How a clap would ring between the banks. Each ear gets its own seed.
pub fn echo(rate: F64, seed: Int) -> List<F32> {
  var hiss = Hiss { state: F64(seed) * 104729.0 + 1.0 }
  List.filled_by(
    (1.4 * rate).to_int_clamped(1, 1_000_000),
    n => F32(hiss.next() * (-5.0 * F64(n) / rate).exp()),
  )
}

fn wave(seconds: F64, at_time: fn(F64) -> F64) -> List<F64> {
  List.filled_by((seconds * sample_rate).to_int_clamped(), n => at_time(F64(n) / sample_rate))
}

// Noise that's muffled above `cutoff`, with a loudness that follows `envelope`.
fn noise(seconds: F64, cutoff: F64, envelope: fn(F64) -> F64) -> List<F64> {
  var hiss = Hiss { state: 7.0 }, level = 0.0
  smoothing = 1.0 - (-tau * cutoff / sample_rate).exp()
  wave(seconds, time => {
    level += (hiss.next() - level) * smoothing
    level * envelope(time)
  })
}

// Adds a second sound to the first, from `start` seconds in.
fn mix(take sum: List<F64>, other: [F64], start: F64 = 0.0) -> List<F64> {
  offset = (start * sample_rate).to_int_clamped()
  sum.grow_by(max(0, offset + other.size - sum.size), 0.0)
  for n, sample in other { sum[offset + n] += sample }
  sum
}

// Brings a sound up to full scale, and fades its end so that it doesn't click.
fn finish(raw: [F64]) -> List<F32> {
  peak = raw.map(sample => sample.abs()).max() else 1.0
  List.filled_by(raw.size, n => F32(raw[n] / peak * min(1.0, F64(raw.size - 1 - n) / 800.0)))
}

fn burst(seconds: F64, cutoff: F64, decay: F64) -> List<F64> {
  noise(seconds, cutoff, time => 2.0 * (-decay * time).exp())
}

fn drum(pitch: F64, decay: F64) -> List<F64> {
  skin = wave(0.7, time => {
    // The blow stretches the skin, so the note starts a little sharp.
    cycles = pitch * (time + 0.003 * (1.0 - (-70.0 * time).exp()))
    drum_modes.sum(
      ((ratio, strength, damping)) => strength * (tau * ratio * cycles).sin()
        * (-decay * damping * time).exp()
    )
  })

  mix(skin, burst(0.05, 6.0 * pitch, 160.0))
}

// It takes a few milliseconds to sound, since a click would have some of a drum's pitch in it.
fn bell() -> List<F64> {
  wave(0.75, time => {
    ring = bell_modes.sum(
      ((ratio, strength, damping)) => strength * (tau * ratio * 1480.0 * time).sin()
        * (-7.0 * damping * time).exp()
    )
    ring * min(1.0, time / 0.003)
  })
}

// A short note whose pitch slides. Sliding upward, it's a bubble.
fn blip(pitch: F64, slide: F64, strength: F64) -> List<F64> {
  wave(
    0.12,
    time => strength * (tau * pitch * time * (1.0 + slide * time)).sin() * (-50.0 * time).exp(),
  )
}

fn with_bubbles(take water: List<F64>, count: Int, strength: F64) -> List<F64> {
  var rng = random.new(count)
  latest = F64(water.size) / sample_rate - 0.15
  for _ in 0..count {
    bubble = blip(600.0 + 1100.0 * rng.float(), 7.0, strength * rng.float())
    water = mix(water, bubble, start: latest * rng.float())
  }

  water
}

fn wash(seconds: F64, cutoff: F64) -> List<F64> {
  with_bubbles(
    noise(seconds, cutoff, time => (pi * (time / seconds).sqrt()).sin().powi(3)),
    9,
    0.25,
  )
}

// A wave that breaks. It has no low notes, so that a beat can be heard through it.
fn breaker() -> List<F64> {
  roar = noise(1.8, 1500.0, time => (pi * (time / 1.8).sqrt()).sin().powi(2))
  thinned(thinned(roar, 1500.0), 1500.0)
}

// Weakens what's below `cutoff`.
fn thinned(take sound: List<F64>, cutoff: F64) -> List<F64> {
  var level = 0.0
  smoothing = 1.0 - (-tau * cutoff / sample_rate).exp()
  for edit sample in sound {
    level += (sample - level) * smoothing
    sample -= level
  }

  sound
}

// This is played in a loop, so its swell fits it a whole number of times.
fn river() -> List<F64> {
  with_bubbles(noise(8.0, 420.0, time => 0.8 + 0.2 * (tau * time / 4.0).sin()), 130, 0.16)
}

fn shards() -> List<F64> {
  var rng = random.new(3), clatter = List<F64>()
  for n in 0..9 {
    clatter =
      mix(clatter, blip(1800.0 + 2400.0 * rng.float(), 0.0, 0.5), start: 0.1 + 0.045 * F64(n))
  }

  clatter
}

fn grunt() -> List<F64> {
  wave(1.2, time => {
    cycles = time * (84.0 - 12.0 * time)
    voice = (tau * cycles + 3.0 * (2.0 * tau * cycles).sin()).sin()
    voice * (pi * time / 0.3).sin().powi(2) * (-time).exp()
  })
}

fn bird() -> List<F64> {
  wave(0.66, time => {
    chirp = time.floor_mod(0.22)
    (tau * chirp * (2700.0 - 2600.0 * chirp)).sin() * (pi * chirp / 0.22).sin().powi(6)
  })
}

// A rising run on a thumb piano, which greets the canoe at the landing.
fn welcome() -> List<F64> {
  var tune = List<F64>()
  for n, pitch in [392.0, 440.0, 523.0, 659.0, 587.0, 784.0] {
    note = wave(1.2, time => (tau * pitch * time).sin() * (-5.0 * time).exp())
    tune = mix(tune, mix(note, blip(5.4 * pitch, 0.0, 0.2)), start: 0.13 * F64(n))
  }

  tune
}
