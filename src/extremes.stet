// The results that the caller gets for each station.

import ./beam { Beam }
import ./influence { Effect, Sense, Station }
import ./line { Line }
import ./search
import ./traffic { Cause, Fleet }

// An effect, and what causes it. No safety or impact factor is included.
pub data Loading {
  value: F64,  // The sum of the next two.
  from_axles: F64,
  from_spread: F64,
  cause: Cause,
}

// The lowest and highest that one effect gets at one station.
pub data Range { minimum: Loading, maximum: Loading }

// `line` has to have been drawn for `sense`.
pub fn loading_of(line: Line, sense: Sense, fleet: Fleet, cause: Cause) -> Loading {
  train = fleet.trains[cause.vehicle]
  axles = train.axle_effect(line, cause.is_backward, cause.step)
  spread = train.spread_load * line.positive_area()
  Loading {
    value: sense.orient(axles + spread),
    from_axles: sense.orient(axles),
    from_spread: sense.orient(spread),
    cause,
  }
}

fn extreme(beam: Beam, fleet: Fleet, station: Station, effect: Effect, sense: Sense) -> Loading {
  line = influence.line_for(beam, station, effect, sense)
  loading_of(line, sense, fleet, search.worst_cause(line, fleet))
}

pub fn range_at(beam: Beam, fleet: Fleet, station: Station, effect: Effect) -> Range {
  Range {
    minimum: extreme(beam, fleet, station, effect, :minimum),
    maximum: extreme(beam, fleet, station, effect, :maximum),
  }
}
