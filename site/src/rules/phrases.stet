// The drum language: a few phrases, each a short run of high and low beats.

pub type Beat = low | high

pub table Phrase | meaning: Str {
  rock           | "Rocks lie in your path."
  left           | "Take one stroke to the left."
  right          | "Take one stroke to the right."
  clear          | "Nothing is in your way."
  crocodile      | "A crocodile lurks ahead."
  hurry          | "Paddle hard."
  hippo          | "A hippo stands in the river."
  wait           | "Hold back until she wades off."
}

pub table beats_of(phrase: Phrase) -> List<Beat> {
  :left      => [:low, :low]
  :right     => [:high, :high]
  :rock      => [:high, :low, :high]
  :clear     => [:low, :high, :low]
  :crocodile => [:high, :low, :low, :high]
  :hurry     => [:low, :high, :high, :high]
  :hippo     => [:low, :high, :high, :low]
  :wait      => [:high, :low, :low, :low]
}

// No phrase is the beginning of another, and so no two have the same beats.
claim every one: Phrase {
  every other: Phrase {
    one == other or not beats_of(other).starts_with(beats_of(one))
  }
}

// Nor do two share a meaning.
claim every one: Phrase {
  every other: Phrase { one == other or one.meaning != other.meaning }
}

// These two say what the language is. `encode` and `decode` are proved to agree with them.
pub spec fn drumming(phrases: [Phrase]) -> [Beat] { phrases.flat_map(phrase => beats_of(phrase)) }

pub spec fn reading(beats: [Beat]) -> [Phrase] {
  phrase = first_phrase(beats) else return []
  [phrase] + reading(beats[beats_of(phrase).size..])
}

pub fn encode(phrases: [Phrase]) -> List<Beat> {
  claim result == drumming(phrases)

  phrases.flat_map(phrase => beats_of(phrase))
}

// The phrase that these beats begin with. There's never a choice of two.
pub fn first_phrase(beats: [Beat]) -> Phrase? {
  claim every phrase: Phrase { (result == phrase) == beats.starts_with(beats_of(phrase)) }

  Phrase.all.first_where(phrase => beats.starts_with(beats_of(phrase)))
}

// Reads whole phrases for as long as it can, so it also suits a message that's only half drummed.
pub fn decode(beats: [Beat]) -> List<Phrase> {
  claim result == reading(beats)

  phrase = first_phrase(beats) else return []
  [phrase] + decode(beats[beats_of(phrase).size..])
}

// A message of any length reads back as it was meant, even with no pauses between its phrases.
pub proof fn reads_back(phrases: [Phrase]) {
  require drumming(phrases).size <= Size.max_items()
  claim reading(drumming(phrases)) == phrases

  first = phrases.first() else return
  prove phrases == [first] + phrases[1..]
  reads_back(phrases[1..])
}
