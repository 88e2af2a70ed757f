// The results that the caller gets for each station.

import ./beam { Beam }
import ./fleet { Fleet }
import ./influence { Effect, Sense, Station }
import ./line { Line }
import ./search
import ./traffic { Cause }

// An effect, and what causes it. No safety or impact factor is included.
pub data Loading {
  value: F64,  // The sum of the next two.
  from_axles: F64,
  from_spread: F64,
  cause: Cause,
}

// The lowest and highest that one effect gets at one station.
pub data Range { minimum: Loading, maximum: Loading }

// `line` has to have been drawn for `sense`.
pub fn loading_of(line: Line, sense: Sense, fleet: Fleet, cause: Cause) -> Loading {
  require fleet.has(cause)
  claim identical(result.cause, cause)
  claim identical(result.value, sense.orient(search.total_effect(line, fleet, cause)))
  claim not sense.is_worse(result.from_axles, result.value)
  claim not sense.is_worse(0.0, result.from_spread)

  train = fleet.trains[cause.vehicle]
  axles = train.axle_effect(line, cause)
  spread = train.spread_load * line.positive_area()
  prove not spread < 0.0
  prove not axles > axles + spread
  Loading {
    value: sense.orient(axles + spread),
    from_axles: sense.orient(axles),
    from_spread: sense.orient(spread),
    cause,
  }
}

// Says that `found` is what its own cause gives, and that no other step gives worse.
pub spec fn is_extreme(
  beam: Beam,
  fleet: Fleet,
  station: Station,
  effect: Effect,
  sense: Sense,
  found: Loading,
) -> Bool {
  station.is_within(beam.members.size)
    and influence.line_for(beam, station, effect, sense) returns _
    and influence.peaks_for(beam, station) returns _
    and is_worst_on(
      influence.line_for(beam, station, effect, sense),
      influence.peaks_for(beam, station),
      sense,
      fleet,
      found,
    )
}

pub spec fn is_worst_on(
  line: Line,
  peaks: [F64],
  sense: Sense,
  fleet: Fleet,
  found: Loading,
) -> Bool {
  opaque
  search.is_tried(found.cause, fleet, peaks)
    and loading_of(line, sense, fleet, found.cause) returns _
    and identical(loading_of(line, sense, fleet, found.cause), found)
    and every other: Cause {
      if search.is_tried(other, fleet, peaks) {
        not sense.is_worse(sense.orient(search.total_effect(line, fleet, other)), found.value)
      }
    }
}

pub spec fn is_range(
  beam: Beam,
  fleet: Fleet,
  station: Station,
  effect: Effect,
  range: Range,
) -> Bool {
  opaque
  is_extreme(beam, fleet, station, effect, :minimum, range.minimum)
    and is_extreme(beam, fleet, station, effect, :maximum, range.maximum)
}

fn extreme(beam: Beam, fleet: Fleet, station: Station, effect: Effect, sense: Sense) -> Loading {
  proved require fleet.crosses(beam.length)
  claim is_extreme(beam, fleet, station, effect, sense, result)

  line = influence.line_for(beam, station, effect, sense)
  worst_on(line, influence.peaks_for(beam, station), sense, fleet)
}

fn worst_on(line: Line, peaks: [F64], sense: Sense, fleet: Fleet) -> Loading {
  proved require fleet.reaches(peaks)
  claim is_worst_on(line, peaks, sense, fleet, result)

  cause = search.worst_cause(line, peaks, fleet)
  found = loading_of(line, sense, fleet, cause)
  prove every other: Cause {
    if search.is_tried(other, fleet, peaks) {
      not sense.is_worse(sense.orient(search.total_effect(line, fleet, other)), found.value)
    }
  } by {
    sense.orienting_keeps_order(
      search.total_effect(line, fleet, other),
      search.total_effect(line, fleet, cause),
    )
  }

  found
}

pub fn range_at(beam: Beam, fleet: Fleet, station: Station, effect: Effect) -> Range {
  proved require fleet.crosses(beam.length)
  claim is_range(beam, fleet, station, effect, result)

  Range {
    minimum: extreme(beam, fleet, station, effect, :minimum),
    maximum: extreme(beam, fleet, station, effect, :maximum),
  }
}
