// Finds the worst bending and shear that vehicles cause along a continuous beam.
//
// Use any one system of units. No call keeps a pointer or any state, so threads may call at once.

import ./src/beam { Beam }
import ./src/bridge { Bridge, is_stable, length_of }
import ./src/extremes { Loading, Range, is_range }
import ./src/fleet { Fleet }
import ./src/influence { Effect, Sense, Station }
import ./src/problem { Problem }
import ./src/proofs/positions { a_placed_axle_stays_put }
import ./src/proofs/relief { marked_axles_never_help }
import ./src/refusals { bridge_has, is_good_bridge, is_good_job, is_good_station, job_has }
import ./src/steps { is_in_range, is_loading_of, is_real, is_right_on }
import ./src/traffic { Cause, Traffic }

// Sets `moments[i]` and `shears[i]` to the extremes at `stations[i]`, over every step of every
// vehicle in both directions. Each axle is also tried right on the station, and on and just off
// each free tip. A gap that varies is tried at its shortest, at each step length more, at its
// longest, and at each length that puts axles at two of those places.
//
// The two arrays needn't be initialized, but mustn't overlap each other or the input. If the call
// is refused, it writes nothing.
export fn envelope(
  bridge: Bridge,
  traffic: Traffic,
  stations: [Station],
  edit moments: [Range],
  edit shears: [Range],
) fails Problem {
  claim never panics except ["deep recursion"]
  claim terminates
  claim if fails {
    identical(moments, old moments) and identical(shears, old shears)
  }

  claim if not is_stable(bridge.supports) { fails }

  spec has_room = moments.size == stations.size and shears.size == stations.size
  claim if is_good_job(bridge, traffic, stations) and has_room {
    succeeds or fails :nearly_hinged(_)
  } else {
    fails
  }

  claim if fails problem {
    if problem == :wrong_output_size {
      not has_room
    } else {
      job_has(bridge, traffic, stations, problem)
    }
  }

  claim if succeeds {
    Beam(bridge) returns beam
      and Fleet(traffic, beam.length) returns fleet
      and moments.size == stations.size
      and shears.size == stations.size
      and every i, station in stations {
        is_range(beam, fleet, station, :moment, moments[i])
          and is_range(beam, fleet, station, :shear, shears[i])
      }
  }

  beam = Beam(bridge)
  fleet = Fleet(traffic, beam.length)
  if stations.find_where(station => not station.is_within(beam.members.size)) is some(i) {
    fail :bad_station(i)
  }

  if moments.size != stations.size or shears.size != stations.size { fail :wrong_output_size }

  for i, station in stations {
    moments[i] = extremes.range_at(beam, fleet, station, :moment)
    shears[i] = extremes.range_at(beam, fleet, station, :shear)
  }
}

// Returns the effect at a station of the vehicle that a cause names, standing where the cause says.
// An extreme's own cause gives that extreme again, exactly. `sense` says which side of the station
// an axle that's right on it is on: the one that makes the effect higher, or lower. If the
// vehicle omits relieving axles, those are the ones that relieve this station, effect and sense.
export fn replay(
  bridge: Bridge,
  traffic: Traffic,
  station: Station,
  effect: Effect,
  sense: Sense,
  cause: Cause,
) -> Loading fails Problem {
  claim never panics
  claim terminates
  claim if not is_stable(bridge.supports) { fails }
  claim if succeeds {
    is_good_job(bridge, traffic, [station])
      and Beam(bridge) returns beam
      and is_loading_of(
        result,
        influence.line_for(beam, station, effect, sense),
        sense,
        traffic,
        cause,
        beam.length,
      )
  }

  claim if succeeds {
    is_in_range(traffic.vehicles[cause.vehicle], cause.gap_length)
  }

  claim if succeeds and traffic.vehicles[cause.vehicle].omits_relieving_axles {
    not sense.is_worse(0.0, result.from_axles)
  }

  claim if succeeds and cause.step < 0 {
    is_right_on(traffic, cause, length_of(bridge.spans, bridge.spans.size))
  }

  claim if fails problem {
    if problem == :bad_cause {
      not is_real(traffic, cause, length_of(bridge.spans, bridge.spans.size))
    } else {
      job_has(bridge, traffic, [station], problem)
    }
  }

  beam = Beam(bridge)
  fleet = Fleet(traffic, beam.length)
  if not station.is_within(beam.members.size) { fail :bad_station(0) }
  if not fleet.has(cause) { fail :bad_cause }

  line = influence.line_for(beam, station, effect, sense)
  spec vehicle = traffic.vehicles[cause.vehicle]
  proof fleet.trains[cause.vehicle].carries_its_vehicle(vehicle, line, cause, vehicle.weights.size)
  proof a_placed_axle_stays_put(fleet.trains[cause.vehicle], vehicle, cause)
  proof marked_axles_never_help(line, sense, vehicle, cause, traffic.step_length, beam.length)
  extremes.loading_of(line, sense, fleet, cause)
}

// Sets each of `ordinates` to the effect at a station of a unit load at the matching position,
// which is measured from the bridge's left end. A load that's right on the station counts as being
// just to its right. The two arrays mustn't overlap. If the call is refused, it writes nothing.
export fn influence_line(
  bridge: Bridge,
  station: Station,
  effect: Effect,
  positions: [F64],
  edit ordinates: [F64],
) fails Problem {
  claim never panics
  claim terminates
  claim if fails { identical(ordinates, old ordinates) }
  claim if succeeds {
    Beam(bridge) returns beam and every i, position in positions {
      identical(ordinates[i], influence.line_for(beam, station, effect, :maximum).at(position))
    }
  }

  claim if not is_stable(bridge.supports) { fails }

  spec first_nan = positions.find_where(position => position.is_nan())
  spec has_room = ordinates.size == positions.size
  claim if is_good_bridge(bridge)
      and is_good_station(station, bridge)
      and first_nan is none
      and has_room {
    succeeds or fails :nearly_hinged(_)
  } else {
    fails
  }

  claim if fails problem {
    match problem {
      :bad_station(i) => i == 0 and not is_good_station(station, bridge)
      :bad_position(i) => first_nan == some(i)
      :wrong_output_size => not has_room
      else => bridge_has(bridge, problem)
    }
  }

  beam = Beam(bridge)
  if not station.is_within(beam.members.size) { fail :bad_station(0) }
  if positions.find_where(position => position.is_nan()) is some(i) { fail :bad_position(i) }
  if ordinates.size != positions.size { fail :wrong_output_size }

  line = influence.line_for(beam, station, effect, :maximum)
  for i, position in positions { ordinates[i] = line.at(position) }
}

// Says what's wrong, in a sentence.
export fn describe(problem: Problem) -> Text { "{problem}" }
