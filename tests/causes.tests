// Causes that a caller builds: which of them a replay accepts, and where they put the axles.

import /girder
import /src/influence { Effect, Sense, Station }
import /src/traffic { Cause, placed_step }
import ./helpers/decimal_samples { DecimalGapDraw, DecimalJobDraw, LengthDraw, SectionDraw }
import ./helpers/fixtures {
  between_overhangs, design_truck, on_pins, one_axle, pair, pair_by_an_overhang,
}
import ./helpers/jobs { Job, OwnedVehicle, job_with }
import ./helpers/probes { Probe, tolerance }
import ./helpers/traffic_model { step_when_gone }

const infinity = F64.infinity()
const midspan = Station { span: 0, fraction: 0.5 }

test "replay refuses a station, a vehicle or a step that doesn't exist" {
  job = on_pins([20.0], design_truck(), 1.0)
  last = Cause { vehicle: 0, is_backward: false, step: 30 }
  expect job.replay(midspan, :moment, :maximum, last).value == 0.0

  outside = Station { span: 1, fraction: 0.0 }
  expect job.replay(outside, :moment, :maximum, last) fails :bad_station(0)

  cause = each(Cause { ..last, vehicle: each(-1, 1) }, Cause { ..last, step: each(-1, 31) })
  expect job.replay(midspan, :moment, :maximum, cause) fails :bad_cause
}

test "replay refuses an axle that the vehicle lacks, or a position off the bridge" {
  job = on_pins([20.0], design_truck(), 1.0)
  good = Cause {
    vehicle: 0,
    is_backward: false,
    step: placed_step,
    axle: each(1, 3),
    position: each(0.0, 20.0),
  }

  expect job.replay(midspan, :moment, :maximum, good).cause == good

  cause = each(
    Cause { ..good, vehicle: each(-1, 1) },
    Cause { ..good, step: each(-2, 31) },
    Cause { ..good, axle: each(Int.min_value(), -1, 0, 4) },
    Cause { ..good, position: each(-0.001, 20.001, F64.infinity(), F64.nan()) },
  )
  expect job.replay(midspan, :moment, :maximum, cause) fails :bad_cause
}

// The bridge is 22.6 long, but its spans add up to 22.599999999999998.
fn job_of_inexact_length() -> Job { between_overhangs([1.2, 20.2, 1.2], one_axle(), 0.1) }

fn placing(axle: Int, position: F64) -> Cause {
  Cause { vehicle: 0, is_backward: each(false, true), step: placed_step, axle, position }
}

fn lowest_at_root(job: Job, cause: Cause) -> F64 {
  job.replay(Station { span: 2, fraction: 0.0 }, :moment, :minimum, cause).value
}

test "a cause may place an axle right on the far tip, or a little off either end" {
  job = job_of_inexact_length()
  expect lowest_at_root(job, placing(1, each(22.6, 22.599999999999998))).is_near(-120.0, 1e-9)
  expect lowest_at_root(job, placing(1, each(22.60000001, -0.00000001))) == 0.0
  expect lowest_at_root(job, placing(1, each(22.601, -0.001))) fails :bad_cause
}

test "the words for a bad axle or position mention both, and say how axles are counted" {
  cause = each(placing(0, 10.0), placing(1, 30.0))
  expect lowest_at_root(job_of_inexact_length(), cause) fails :bad_cause

  words = girder.describe(:bad_cause)
  expect words.contains("position") and words.contains("axles count from 1")
}

test "a cause may place an axle on either end, or up to a billionth of the bridge beyond it" (
  draw: DecimalJobDraw,
  at: SectionDraw,
  is_backward: Bool,
) {
  job = Job { ..(draw.job() else return), vehicles: [one_axle(1.0)] }
  probe = Probe(job, at.inside(job), :shear)
  (real, station) = (probe.real, probe.station)

  // Each of these is a part of the bridge's length.
  (end, outward) = each((0.0, -1.0), (1.0, 1.0))
  beyond = each(0.0, 0.9e-12, 1.1e-12, 0.999e-9, 1.001e-9)

  // A caller may type the length, or add up the spans.
  length = each(job.length() / 1000.0, real.length())
  position = (end + outward * beyond) * length
  cause = Cause { vehicle: 0, is_backward, step: placed_step, axle: 1, position }
  if beyond > 1e-9 {
    expect real.replay(station, :shear, :maximum, cause) fails :bad_cause
  } else {
    on_the_end = probe.modeled_ordinate(:maximum, end * job.length())
    wanted = if beyond > 1e-12 { 0.0 } else { on_the_end }
    expect real.replay(station, :shear, :maximum, cause).value.is_near(wanted, tolerance)
  }
}

test "a step, and a placing of any axle in either direction, can all name the same loading" {
  vehicle = OwnedVehicle {
    weights: [10.0, 20.0, 40.0, 80.0],
    spacings: [1.0, 2.0, 1.0],
    varying_gap: 2,
    longest_gap: 6.0,
  }

  job = job_with([10.0], [:pinned; 2], [vehicle], 1.0)
  stepped = Cause { vehicle: 0, is_backward: false, step: 9, gap_length: 3.5 }
  expect job.replay(midspan, :moment, :maximum, stepped).value.is_near(255.0, 5e-5)

  (is_backward, positions) = each((false, [9.0, 8.0, 4.5, 3.5]), (true, [1.0, 2.0, 5.5, 6.5]))
  for i, position in positions {
    placed = Cause { ..stepped, is_backward, step: placed_step, axle: i + 1, position }
    expect job.replay(midspan, :moment, :maximum, placed).value.is_near(255.0, 5e-5)
  }
}

test "a cause that's replayed at another station leaves the vehicle where it was" {
  job = on_pins([10.0], one_axle(), 3.0)
  placed = job.extreme(midspan, :moment, :maximum).cause
  fifth = Station { span: 0, fraction: 0.2 }
  expect job.replay(fifth, :moment, :maximum, placed).value.is_near(100.0, 1e-9)

  second_step = Cause { vehicle: 0, is_backward: false, step: 2 }
  expect job.replay(midspan, :moment, :maximum, second_step).value.is_near(200.0, 1e-9)
}

test "a cause that places an axle keeps the vehicle there, at any station and for either effect" (
  draw: DecimalJobDraw,
  at: SectionDraw,
  along: LengthDraw,
  is_backward: Bool,
) {
  job = (draw.job() else return).with_marks([each(false, true)])
  position = along.millimeters(job.step_length) % job.length()
  for effect in Effect.all {
    probe = Probe(job, at.inside(job), effect)
    for axle in 1..=job.vehicles[0].weights.size {
      cause = Cause { vehicle: 0, is_backward, step: placed_step, axle, position }
      for sense in Sense.all {
        found = probe.replay(sense, cause)
        expect found.from_axles.is_near(probe.modeled_axles(sense, cause), tolerance)
      }
    }
  }
}

test "a cause may have a length that wasn't tried, but not one that's out of range" {
  job = pair_by_an_overhang()
  cause = Cause {
    vehicle: 0,
    is_backward: false,
    step: placed_step,
    axle: 1,
    position: 12.3,
    gap_length: 8.3,
  }

  expect job.replay(midspan, :moment, :maximum, cause).value.is_near(5.0, 1e-9)

  from_rear = Cause { ..cause, axle: 2, position: 4.0 }
  expect job.replay(midspan, :moment, :maximum, from_rear).value.is_near(5.0, 1e-9)

  // The front axle is 2 out on the overhang, and the rear one is 3.7 along the span.
  stepped = Cause { ..cause, step: 12 }
  expect job.replay(midspan, :moment, :maximum, stepped).value.is_near(11.0, 1e-9)

  bad = Cause { ..each(cause, stepped), gap_length: each(2.9, 20.1, 0.0, infinity, F64.nan()) }
  expect job.replay(midspan, :moment, :maximum, bad) fails :bad_cause
}

test "a cause's steps go on until the vehicle has left at that length" {
  job = on_pins([10.0], pair(100.0, 60.0, 3.0, infinity), 1.0)
  (gap_length, step) = each((6.0, 11), (1_000.0, 1_005), (1e11, 100_000_000_005))
  cause = Cause { vehicle: 0, is_backward: each(false, true), step, gap_length }
  expect job.replay(midspan, :moment, :maximum, cause).value == 150.0
  expect job.replay(midspan, :moment, :maximum, Cause { ..cause, step: step + 6 }).value == 0.0
  expect job.replay(midspan, :moment, :maximum, Cause { ..cause, step: step + 7 }) fails :bad_cause
}

test "a huge or infinite length leaves one part where the cause puts it, and the other far away" {
  job = on_pins([10.0], pair(100.0, 60.0, 3.0, infinity), each(1.0, 1e-7))
  cause = Cause {
    vehicle: 0,
    is_backward: each(false, true),
    step: placed_step,
    axle: 1,
    position: 5.0,
    gap_length: each(1e30, F64.max_value(), infinity),
  }

  expect job.replay(midspan, :moment, :maximum, cause).value == 250.0
  expect job.replay(midspan, :moment, :maximum, Cause { ..cause, axle: 2 }).value == 150.0

  step = if job.step_length == 1.0 { 5 } else { 50_000_000 }
  expect job.replay(midspan, :moment, :maximum, Cause { ..cause, step }).value.is_near(250.0, 1e-9)
}

test "a cause's length is ignored if its vehicle has no varying gap" {
  fixed = OwnedVehicle { weights: [100.0, 60.0], spacings: [3.0] }
  cause = Cause {
    vehicle: 0,
    is_backward: false,
    step: each(5, placed_step),
    axle: 1,
    position: 5.0,
    gap_length: each(0.0, -1.0, 4.0, infinity, F64.nan()),
  }

  expect on_pins([10.0], fixed, 1.0).replay(midspan, :moment, :maximum, cause).value == 310.0
}

test "a cause with any length in range puts every axle where the model has it" (
  draw: DecimalJobDraw,
  gap: DecimalGapDraw,
  extra: LengthDraw,
  at: SectionDraw,
  along: LengthDraw,
  is_backward: Bool,
  effect: Effect,
  sense: Sense,
) {
  job = (draw.job_with_gap(gap) else return).with_marks([each(false, true)])
  owned = job.vehicles[0]
  gap_length = min(owned.shortest_gap() + extra.millimeters(job.step_length), owned.longest_gap)
  last_step = step_when_gone(job, owned.fixed_at(gap_length))

  position = along.millimeters(job.step_length) % job.length()
  placed = Cause { vehicle: 0, is_backward, step: placed_step, position, gap_length }
  steps = List.filled_by(last_step + 1, step => Cause { ..placed, step })
  placings = List.filled_by(owned.weights.size, i => Cause { ..placed, axle: i + 1 })

  probe = Probe(job, at.inside(job), effect)
  for cause in steps + placings {
    expect probe.replay(sense, cause).from_axles
      .is_near(probe.modeled_axles(sense, cause), tolerance)
  }
}
