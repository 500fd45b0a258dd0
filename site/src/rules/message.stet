// One lookout's report, from the sighting that began it to its arrival at the canoe.
import ./hazards { Hazard }
import ./lookout { Sighting }
import ./phrases { Beat, Phrase, decode, drumming, encode, reading, reads_back }
import ./relay { Drumbeat, Relay }

pub type Message {
  pub readonly seen: Sighting,
  pub readonly seen_at_tick: Int,
  pub readonly relay: Relay,
}
  // What's relayed is the report on what the lookout saw, wherever the canoe has gone since.
  claim @relay.sent == drumming(@seen.report())
  // It goes upstream, and skips no drum.
  claim every i, telling in @relay.earlier {
    telling.drum == @relay.current.drum + @relay.earlier.size - i
  }

pub fn Message.new(seen: Sighting, tick: Int, lookout: Size) -> Message {
  claim result.seen == seen and result.seen_at_tick == tick

  Message { relay: Relay(encode(seen.report()), lookout), seen, seen_at_tick: tick }
}

// Plays the next beat. Once a drummer has finished, that's the first beat of the next one upstream.
pub fn Message.strike(edit self) -> Beat? {
  claim @seen == old @seen and @seen_at_tick == old @seen_at_tick
  claim (result is none) == (old @beats_left() == 0)
  claim if result is some(beat) {
    @relay.played() == old @relay.played() + [Drumbeat { drum: @drum(), beat }]
      and @beats_left() == old @beats_left() - 1
  }

  if @relay.is_told() and @drum() > 0 { @relay.pass_to(@drum() - 1) }
  @relay.strike()
}

// The most beats that can be left to play, which is if it goes all the way back to the jetty.
pub spec fn Message.beats_left(self) -> Int {
  (@drum() + 1) * @relay.sent.size - @relay.current.beats.size
}

pub fn Message.drum(self) -> Size { @relay.current.drum }

// What the drum that has the message now has said so far, read from the beats that it played.
pub fn Message.words(self) -> List<Phrase> {
  claim if @relay.is_told() { result == @seen.report() }

  proof reads_back(@seen.report())
  decode(@relay.current.beats)
}

// Whether a message still held when it arrived, or had gone stale, or came after its hazard.
pub type Verdict = good | stale | late

// `truth` is what a lookout would have seen at the moment that the message arrived.
pub data Delivery { message: Message, heard_at_tick: Int, truth: Sighting }

pub fn Delivery.age_in_ticks(self) -> Int { @heard_at_tick - @message.seen_at_tick }

// A hazard that isn't among the `remaining` left before the canoe got there, so was never reached.
pub fn Delivery.verdict(self, remaining: [Hazard]) -> Verdict {
  claim if @message.relay.is_told() and @message.seen.report() == [:hurry] {
    result == if @truth.report() == [:hurry] { Verdict.good } else { :stale }
  }

  if @message.seen.most_urgent() is some(hazard)
      and remaining.has(hazard)
      and hazard.along <= @truth.position.along {
    return :late
  }

  if @message.words() == @truth.report() { :good } else { :stale }
}
