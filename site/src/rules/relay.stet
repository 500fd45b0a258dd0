// A message on its way from drum to drum. Each drummer repeats only what the one before her played.
import ./phrases { Beat }

// Drums are numbered from the jetty downstream.
pub data Drumbeat { drum: Size, beat: Beat }

// What one drum has played of a message.
pub data Telling { drum: Size, beats: List<Beat> = [] }

spec fn Telling.played(self) -> [Drumbeat] { @beats.map(beat => Drumbeat { drum: @drum, beat }) }

pub type Relay {
  pub readonly sent: List<Beat>,
  pub readonly earlier: List<Telling>,
  pub readonly current: Telling,
}
  // However many drums a message passes through, its beats stay unchanged and in order.
  claim every telling in @earlier { telling.beats == @sent }
  claim @current.beats.size <= @sent.size and @current.beats == @sent[..@current.beats.size]

pub fn Relay.new(take beats: List<Beat>, drum: Size) -> Relay {
  claim result.sent == old beats and result.earlier == [] and result.current == Telling { drum }

  Relay { sent: beats, earlier: [], current: Telling { drum } }
}

// Every beat of the message so far, from drum to drum.
pub spec fn Relay.played(self) -> [Drumbeat] {
  @earlier.flat_map(telling => telling.played()) + @current.played()
}

// Whether the current drummer has played the whole message.
pub fn Relay.is_told(self) -> Bool { @current.beats.size == @sent.size }

// Plays the current drummer's next beat, if she has one left.
pub fn Relay.strike(edit self) -> Beat? {
  claim result == @sent.get(old @current.beats.size)
  claim if result is some(beat) {
    @current.beats == old @current.beats + [beat]
  } else {
    identical(self, old self)
  }

  claim @sent == old @sent and @earlier == old @earlier and @current.drum == old @current.drum

  next = @current.beats.size
  beat = try if @earlier.last() is some(heard) { heard.beats.get(next) } else { @sent.get(next) }
  @current.beats.push(beat)
  beat
}

pub fn Relay.pass_to(edit self, drum: Size) {
  proved require @is_told()
  claim @sent == old @sent and @earlier == old @earlier + [old @current]
  claim @current == Telling { drum }

  @earlier.push(replace(edit @current, Telling { drum }))
}

// The drums that have had the message so far, starting with the lookout's.
pub fn Relay.drums(self) -> List<Size> { @earlier.map(telling => telling.drum) + [@current.drum] }
