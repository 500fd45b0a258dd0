// Which sound goes with each event, and where it seems to come from.
import ../rules/canoe { Canoe }
import ../rules/hazards { in_meters }
import ../rules/phrases { Beat }
import ../rules/river { Drum }
import ../rules/trip { Event, Trip }
import ./synth { Sound }

// `pan` goes from -1 on the left to 1 on the right, and `remoteness` from 0 for a sound in the
// canoe to 1 for one that's muffled and mostly echo. `tuning` multiplies its pitch. A cue that
// `waits_its_turn` is kept a beat's time after the last one that did, and one that `has_call` is
// played together with `lookout_call`.
pub data Cue {
  sound: Sound,
  loudness: F64,
  pan: F64 = 0.0,
  remoteness: F64 = 0.0,
  tuning: F64 = 1.0,
  waits_its_turn: Bool = false,
  has_call: Bool = false,
}

// It's the same for every message and from any distance, so it tells only that you've been seen.
pub const lookout_call = Cue { sound: :bell, loudness: 0.25 }

// At the sea, the landing's tune goes on as a round, over surf and gulls. Each cue has its delay in
// seconds.
pub const sea_music: List<(F64, Cue)> = [
  (0.0, Cue { sound: :breaker, loudness: 0.35, pan: -0.5, remoteness: 0.4, tuning: 0.4 }),
  (1.04, Cue { sound: :welcome, loudness: 0.3, pan: -0.4, remoteness: 0.2, tuning: 0.75 }),
  (2.08, Cue { sound: :welcome, loudness: 0.3, pan: 0.4, remoteness: 0.2 }),
  (2.08, Cue { sound: :welcome, loudness: 0.3, remoteness: 0.2, tuning: 0.5 }),
  (3.0, Cue { sound: :breaker, loudness: 0.3, pan: 0.5, remoteness: 0.4, tuning: 0.35 }),
  (4.2, Cue { sound: :bird, loudness: 0.06, pan: 0.6, remoteness: 0.3, tuning: 0.55 }),
  (5.3, Cue { sound: :bird, loudness: 0.04, pan: -0.7, remoteness: 0.4, tuning: 0.6 }),
]

spec fn Cue.beat(self) -> Beat? {
  match @sound {
    :low_drum => :low
    :high_drum => :high
    else => none
  }
}

pub fn drum_at_hand(beat: Beat) -> Cue {
  claim result.beat() == beat and result.tuning == 1.0

  Cue { sound: if beat == :high { :high_drum } else { :low_drum }, loudness: 0.7 }
}

fn drum_on_bank(beat: Beat, drum: Drum, canoe: Canoe) -> Cue {
  meters = in_meters((drum.along - canoe.along).abs())
  Cue {
    ..drum_at_hand(beat),
    loudness: 0.015 + 0.75 / (1.0 + (meters / 26.0).powi(3)),
    pan: F64(drum.bank.sign) * 0.75 / (1.0 + meters / 40.0),
    remoteness: min(1.0, meters / 90.0),
    // Each drum has a voice of its own, but never so far off that high could be taken for low.
    tuning: 0.96 + F64(drum.along.floor_mod(79)) / 1000.0,
    waits_its_turn: true,
  }
}

pub fn cue_for(event: Event, trip: Trip) -> Cue {
  // A beat gets the sound of its own tone, and nothing else sounds like a drum.
  claim if event is :drumbeat(played, _) {
    result.beat() == played.beat
  } else {
    result.beat() is none
  }

  // High and low are an octave apart, so drums within a semitone of true can't be confused.
  claim if event is :drumbeat(_, _) { 0.95 <= result.tuning <= 1.05 }
  claim result.waits_its_turn == (event is :drumbeat(_, _))

  // The bell is rung with just the beats that have a call.
  claim result.has_call == (event is :drumbeat(_, true)) and result.sound != :bell

  match event {
    :drumbeat(played, has_call) => Cue {
      ..drum_on_bank(played.beat, trip.river.drums[played.drum], trip.canoe),
      has_call,
    }
    :mishap(_) => Cue { sound: :crash, loudness: 0.8 }
    :swept(side) => Cue { sound: :swirl, loudness: 0.45, pan: 0.7 * F64(side.sign) }
    :crocodile_missed => Cue { sound: :snap, loudness: 0.6, pan: 0.4 }
    :hippo_left => Cue { sound: :grunt, loudness: 0.35, remoteness: 0.5 }
    :crest(_) => Cue { sound: :breaker, loudness: 0.5 }
  }
}
