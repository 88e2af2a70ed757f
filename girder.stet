// Finds the worst bending and shear that vehicles cause along a continuous beam.
//
// Use any one system of units. No call keeps a pointer or any state, so threads may call at once.

import ./src/beam { Beam }
import ./src/bridge { Bridge }
import ./src/influence { Effect, Station }
import ./src/problem { Problem }

// Sets each of `ordinates` to the effect at a station of a unit load at the matching position,
// which is measured from the bridge's left end. A load that's right on the station counts as being
// just to its right. If the call is refused, it writes nothing.
export fn influence_line(
  bridge: Bridge,
  station: Station,
  effect: Effect,
  positions: [F64],
  edit ordinates: [F64],
) fails Problem {
  claim if fails { identical(ordinates, old ordinates) }

  beam = Beam(bridge)
  if not station.is_within(beam.members.size) { fail :bad_station(0) }
  if positions.find_where(position => position.is_nan()) is some(i) { fail :bad_position(i) }
  if ordinates.size != positions.size { fail :wrong_output_size }

  line = influence.line_for(beam, station, effect, :maximum)
  for i, position in positions { ordinates[i] = line.at(position) }
}

// Says what's wrong, in a sentence.
export fn describe(problem: Problem) -> Text { "{problem}" }
