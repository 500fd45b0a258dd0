// Puts the trip's facts into words.
import ./rules/message { Message }
import ./rules/phrases { Phrase }
import ./rules/river { River }

pub fn spoken(phrases: [Phrase]) -> Text { phrases.map(phrase => phrase.name).join(", ") }

pub fn village_of(message: Message, river: River) -> Text {
  river.drums[message.relay.drums()[0]].village else panic("only a village starts a message")
}

pub fn clock(seconds: Int) -> Text { "{seconds / 60}:{(seconds % 60).zero_pad(2)}" }

expect clock(59) == "0:59" and clock(125) == "2:05"
