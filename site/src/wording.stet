// Puts the trip's facts into words.
import ./rules/canoe { tick_ms }
import ./rules/flood { reach_count }
import ./rules/hazards { Danger, Lane, meter }
import ./rules/lookout { Sighting }
import ./rules/message { Delivery, Message }
import ./rules/phrases { Phrase }
import ./rules/river { River }
import ./rules/trip { Trip }

pub fn spoken(phrases: [Phrase]) -> Text { phrases.map(phrase => phrase.name).join(", ") }

pub fn village_of(message: Message, river: River) -> Text {
  river.drums[message.relay.drums()[0]].village else panic("only a village starts a message")
}

pub fn clock(seconds: Int) -> Text { "{seconds / 60}:{(seconds % 60).zero_pad(2)}" }

expect clock(59) == "0:59" and clock(125) == "2:05"

pub fn reach_title(reach: Int) -> Text { "Reach {reach} of {reach_count}" }

pub fn age_in_seconds(delivery: Delivery) -> F64 { F64(delivery.age_in_ticks() * tick_ms) / 1000.0 }

table whereabouts(lane: Lane) -> Str {
  0    => "by the left bank"
  1    => "left of midstream"
  2    => "in midstream"
  3    => "right of midstream"
  else => "by the right bank"
}

table name_of(danger: Danger) -> Str {
  :rock(_)   => "a rock"
  :crocodile => "a crocodile"
  :hippo     => "a hippo"
}

fn describe(sighting: Sighting) -> Text {
  place = whereabouts(sighting.position.lane)
  hazard = sighting.most_urgent() else {
    if sighting.is_behind { return "{place}, with the crest gaining on you" }
    return "{place}, with nothing in your way"
  }

  meters = (hazard.along - sighting.position.along).ceil_div(meter)
  "{place}, with {name_of(hazard.danger)} {meters} m ahead"
}

pub fn story_of(delivery: Delivery, trip: Trip) -> Text {
  sent = delivery.message
  drums = sent.relay.drums().size.with_noun("drum", "drums")
  outcome: Text = match trip.verdict_on(delivery) {
    :good => "It still held when you heard it."
    :stale => "By then you were {describe(delivery.truth)}."
    :late => "By then you had already reached the danger."
  }

  "The lookout at {village_of(sent, trip.river)} saw you {describe(sent.seen)}. "
    + "Her news took {drums} and {age_in_seconds(delivery).to_fixed(1)} seconds to reach you. "
    + outcome
}
