// The drums on shore, which the teacher plays and the player can try.
import ./rules/gossip { beat_ms, beats_until_next }
import ./rules/phrases { Beat, Phrase, decode, encode }
import ./sound/cues { drum_at_hand, lookout_call }
import ./sound/speaker { Speaker }
import ./voyage

const most_phrases_tapped = 3

pub var tapped: List<Beat> = []

// A message is over after a silence, or once it's as long as any that a lookout sends.
pub fn tap(beat: Beat) {
  if not listen.running or decode(@tapped).size == most_phrases_tapped { @tapped = [] }
  @tapped.push(beat)
  Speaker.play(drum_at_hand(beat), 0.0)
  listen()
}

action listen() {
  restart if running

  await sleep(2s)
}

pub fn ring_bell() { Speaker.play(lookout_call, 0.0) }

// The teacher drums in the same rhythm as the lookouts do.
pub action say(phrases: List<Phrase>) {
  restart if running

  beats = encode(phrases)
  for i, beat in beats {
    if voyage.stage == :river { return }
    Speaker.play(drum_at_hand(beat), 0.0)
    await sleep(Duration.from_ms(beat_ms * beats_until_next(beats[..i + 1])))
  }
}
