// What a trip is down: one river of a leg, or the next reach of a run down a flood.
import ./legs { Leg, leg_river }
import ./phrases { Phrase }
import ./run { Run }
import ./trip { Trip }

pub type Course = leg(Leg, seed: Int) | flood(Run)

// The canoe at the jetty.
pub fn Course.trip(self) -> Trip {
  match self {
    :leg(leg, seed) => Trip(leg_river(leg, seed))
    :flood(run) => run.trip()
  }
}

// A run takes in what has happened on the trip so far. A leg starts afresh each time.
pub fn Course.after(self, trip: Trip) -> Course {
  match self {
    :leg(_, _) => self
    :flood(run) => :flood(run.after(trip))
  }
}

// Every phrase that can be heard on it.
pub fn Course.phrases(self) -> List<Phrase> {
  match self {
    :leg(leg, _) => leg.phrases()
    :flood(_) => Phrase.all
  }
}

pub fn Course.is_at_night(self) -> Bool { self is :leg(:night, _) }

// Only a run can end, or reach the sea.
pub fn Course.has_ended(self) -> Bool { self is :flood(run) and run.has_ended() }

pub fn Course.has_reached_sea(self) -> Bool { self is :flood(run) and run.has_reached_sea() }
