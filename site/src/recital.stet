// The teacher's drums at the jetty.
import ./rules/gossip { beat_ms, beats_until_next }
import ./rules/phrases { Phrase, encode }
import ./sound/cues { drum_at_hand }
import ./sound/speaker { Speaker }
import ./voyage

// She drums in the same rhythm as the lookouts do.
pub action say(phrases: List<Phrase>) {
  restart if running

  beats = encode(phrases)
  for i, beat in beats {
    if voyage.stage == :river { return }
    Speaker.play(drum_at_hand(beat), 0.0)
    await sleep(Duration.from_ms(beat_ms * beats_until_next(beats[..i + 1])))
  }
}
