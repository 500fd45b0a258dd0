// One run down a flood: how far it has come, and what it has cost.
import json { Json }
import ./canoe { tick_ms }
import ./flood { Flood, Reach, reach_count, reach_river }
import ./score { Score, reach_score }
import ./trip { Pots, Trip, pots_aboard }

// `has_met_crest` is about the reach that's next to be landed, and outlasts turning back.
pub type Run {
  pub readonly flood: Flood,
  pub readonly pots: Pots,
  pub readonly landings: List<Score>,
  pub readonly has_met_crest: Bool,
}
  claim @landings.size <= reach_count
  // There are never more pots than at any landing so far.
  claim every landing in @landings { @pots <= landing.pots }

pub Run is Json

pub fn Run.new(flood: Flood) -> Run {
  claim result.flood == flood and result.pots == 5 and result.landings == []

  Run { flood, pots: pots_aboard, landings: [], has_met_crest: false }
}

pub fn Run.has_ended(self) -> Bool { @pots == 0 or @landings.size == reach_count }

pub fn Run.has_reached_sea(self) -> Bool { @pots > 0 and @landings.size == reach_count }

// The reach that's being paddled, or is next.
pub fn Run.reach(self) -> Reach {
  require @landings.size < reach_count

  @landings.size + 1
}

pub fn Run.seconds(self) -> Int { @landings.sum(landing => landing.seconds) }

// The canoe at that reach's jetty.
pub fn Run.trip(self) -> Trip {
  require @landings.size < reach_count
  claim result.pots() == @pots and result.ticks == 0
  claim (result.crest == :coming) == not @has_met_crest

  Trip(reach_river(@flood, @reach()), pots: @pots, has_crest: not @has_met_crest)
}

// The run once it has taken in what has happened on the trip so far.
pub fn Run.after(self, trip: Trip) -> Run {
  require @landings.size < reach_count

  // A pot that either has lost is gone, and no other is.
  claim result.pots == min(@pots, trip.pots()) and result.flood == @flood

  // A landing's time is rounded up, so it's over the time allowed just when the canoe was late.
  claim if trip.has_landed() {
    result.landings.last() is some(landing)
      and result.landings == @landings + [landing]
      and landing.pots == result.pots
      and 0 <= 1000 * landing.seconds - trip.ticks * tick_ms < 1000
      and not result.has_met_crest
  } else {
    result.landings == @landings
      and result.has_met_crest == (@has_met_crest or trip.crest is :met(_))
  }

  pots = min(@pots, trip.pots())
  if not trip.has_landed() {
    return Run { ..self, pots, has_met_crest: @has_met_crest or trip.crest is :met(_) }
  }

  landing = reach_score(trip, pots)
  Run { flood: @flood, pots, landings: @landings + [landing], has_met_crest: false }
}

// What an ended run counts as. `seconds` is the time on the `reaches` that it landed with a pot.
pub data Outcome { reaches: Int, pots: Int, seconds: Int }
pub Outcome is Json

pub fn Run.outcome(self) -> Outcome {
  counted = @landings.filter(landing => landing.pots > 0)
  Outcome { reaches: counted.size, pots: @pots, seconds: counted.sum(landing => landing.seconds) }
}

pub fn Outcome.is_better_than(self, other: Outcome) -> Bool {
  claim result
    == if @reaches != other.reaches {
      @reaches > other.reaches
    } else if @pots != other.pots {
      @pots > other.pots
    } else {
      @seconds < other.seconds
    }

  (@reaches, @pots, other.seconds) > (other.reaches, other.pots, @seconds)
}
