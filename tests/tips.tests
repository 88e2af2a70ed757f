// An axle stops relieving as it leaves a free tip, so the worst may come just after that.

import /src/influence { Effect, Sense, Station }
import /src/traffic { Cause, placed_step }
import ./helpers/fixtures { between_overhangs, design_truck }
import ./helpers/jobs { Job, OwnedVehicle, job_with }
import ./helpers/samples { BridgeDraw, GapDraw, StationDraw, TrafficDraw, job_of, with_gaps }
import ./helpers/traffic_model { front_of }

const midspan = Station { span: 1, fraction: 0.5 }

// The bridge is 14 long.
const lengths = [2.0, 10.0, 2.0]

fn three_axles(rear_spacing: F64) -> OwnedVehicle {
  OwnedVehicle { weights: [100.0, 150.0, 100.0], spacings: [6.9, rear_spacing] }
}

test "midspan sags most when the outer axles only just clear both tips" {
  job = between_overhangs(lengths, three_axles(7.15), each(0.05, 1.0))
  found = job.extreme(midspan, :moment, :maximum)
  expect found.value.is_near(367.5, 5e-5)
  expect front_of(job, found.cause).is_near(14.0 + 14e-11, 1e-13)
  expect job.replay(midspan, :moment, :maximum, found.cause) == found
  expect job.with_marks([true]).extreme(midspan, :moment, :maximum).value.is_near(375.0, 5e-5)
}

test "an axle that's just off a tip stays off when its cause is replayed at other stations" {
  job = between_overhangs(lengths, three_axles(7.15), 1.0)
  cause = job.extreme(midspan, :moment, :maximum).cause
  expect cause.step == placed_step and cause.axle == 1 and cause.position > 14.0 * (1.0 + 1e-12)

  (left_pier, right_pier) = (Station { span: 1, fraction: 0.0 }, Station { span: 2, fraction: 0.0 })
  expect job.replay(right_pier, :moment, :minimum, cause).value == 0.0
  expect job.replay(left_pier, :shear, :maximum, cause).value.is_near(73.5, 5e-5)
  expect job.ordinate(right_pier, :moment, 14.0).is_near(-2.0, 5e-5)
  expect job.ordinate(right_pier, :moment, cause.position) == 0.0
}

test "a gap closes right up to sag the span between two overhangs, with a spread load too" {
  vehicle = OwnedVehicle {
    weights: [100.0, 150.0, 100.0],
    spacings: [0.0, 6.0],
    spread_load: 2.0,
    varying_gap: 1,
    longest_gap: F64.infinity(),
  }

  (is_marked, wanted) = each((false, 600.0), (true, 650.0))
  job = between_overhangs(lengths, vehicle, 1.0).with_marks([is_marked])
  highest = job.extreme(midspan, :moment, :maximum)
  expect highest.value.is_near(wanted, 5e-5) and highest.from_spread.is_near(25.0, 5e-5)
  expect highest.cause.gap_length == 0.0

  lowest = job.extreme(midspan, :moment, :minimum)
  expect lowest.value.is_near(-254.0, 5e-5) and lowest.from_spread.is_near(-4.0, 5e-5)
}

test "a vehicle that's just as long as the bridge can't clear both tips" {
  job = between_overhangs(lengths, three_axles(7.1), 0.05)
  expect job.extreme(midspan, :moment, :maximum).value.is_near(280.0, 5e-5)
}

test "a truck sags a span most as its front axle leaves the one overhang, at either end" {
  left = job_with([3.6, 7.11, 23.16], [:free, :pinned, :pinned, :pinned], [design_truck()], 0.05)
  right = Job { ..left, spans: left.spans.reversed(), supports: left.supports.reversed() }
  (job, fraction, is_backward) = each((left, 0.1, true), (right, 0.9, false))
  found = job.extreme(Station { span: 1, fraction }, :moment, :maximum)
  expect found.value.is_near(116.4607, 5e-5) and found.cause.is_backward == is_backward
  expect front_of(job, found.cause).is_near(33.87 + 33.87e-11, 1e-13)
}

test "a gap stretches to put one axle on the station and another just off a tip" {
  vehicle = OwnedVehicle {
    weights: [200.0, 100.0, 150.0],
    spacings: [1.2, 5.37],
    varying_gap: 1,
    longest_gap: 6.0,
  }

  job = between_overhangs(lengths, vehicle, 1.0)
  found = job.extreme(midspan, :moment, :maximum)
  expect found.value.is_near(668.5, 5e-5) and front_of(job, found.cause) == 7.0
  expect found.cause.gap_length.is_near(1.63 + 14e-11, 1e-13)
  expect job.replay(midspan, :moment, :maximum, found.cause) == found
}

test "a gap stretches to put an axle just off each tip" {
  vehicle = OwnedVehicle {
    weights: [100.0, 150.0, 150.0, 100.0],
    spacings: [6.3, 1.2, 6.1],
    varying_gap: 2,
    longest_gap: 6.0,
  }

  // The inner axles are then 4.3 and 4.1 from the piers. A longer gap would move one nearer.
  found = between_overhangs(lengths, vehicle, 1.0).extreme(midspan, :moment, :maximum)
  expect found.value.is_near(150.0 * 4.3 / 2.0 + 150.0 * 4.1 / 2.0, 5e-5)
  expect found.cause.gap_length.is_near(1.6 + 28e-11, 1e-13)
}

// This asks the replay and not the list of what's tried, and goes further off than the search does.
test "no axle that has just left a free tip is worse than the extreme, at any length that's tried" (
  draw: BridgeDraw,
  traffic: TrafficDraw,
  gaps: [GapDraw; 1],
  marks: [Bool; 3],
  at: StationDraw,
  effect: Effect,
  sense: Sense,
) {
  var overhung = copy draw
  overhung.first_support = :free
  var job = with_gaps(job_of(overhung, traffic) else return, gaps).with_marks(marks)
  job.step_length *= 1.7
  station = at.on(job.bridge())
  extreme = job.extreme(station, effect, sense).value

  var positions: List<F64> = [-1e-10 * job.length()]
  if job.supports.last() == some(:free) { positions.push((1.0 + 1e-10) * job.length()) }
  for vehicle, owned in job.vehicles {
    shortest = owned.shortest_gap()
    for steps in 0..4 {
      gap_length = min(shortest + F64(steps) * job.step_length, owned.longest_gap)
      for axle in 1..=owned.weights.size {
        for position in positions {
          for is_backward in [false, true] {
            cause = Cause { vehicle, is_backward, step: placed_step, axle, position, gap_length }
            found = job.replay(station, effect, sense, cause).value
            expect sense.orient(found - extreme) <= 1e-5
          }
        }
      }
    }
  }
}
