// Causes that a caller builds, at the edges of what a replay accepts.

import /girder
import /src/influence { Station }
import /src/traffic { Cause, placed_step }
import ./helpers/fixtures { between_overhangs, one_axle }
import ./helpers/jobs { Job, OwnedVehicle, job_with }

// The bridge is 22.6 long, but its spans add up to 22.599999999999998.
fn job_of_inexact_length() -> Job { between_overhangs([1.2, 20.2, 1.2], one_axle(), 0.1) }

fn placing(axle: Int, position: F64) -> Cause {
  Cause { vehicle: 0, is_backward: each(false, true), step: placed_step, axle, position }
}

fn lowest_at_root(job: Job, cause: Cause) -> F64 {
  job.replay(Station { span: 2, fraction: 0.0 }, :moment, :minimum, cause).value
}

test "a cause may place an axle right on the far tip, or a little off either end" {
  job = job_of_inexact_length()
  expect lowest_at_root(job, placing(1, each(22.6, 22.599999999999998))).is_near(-120.0, 1e-9)
  expect lowest_at_root(job, placing(1, each(22.60000001, -0.00000001))) == 0.0
  expect lowest_at_root(job, placing(1, each(22.601, -0.001))) fails :bad_cause
}

test "the words for a bad axle or position mention both, and say how axles are counted" {
  cause = each(placing(0, 10.0), placing(1, 30.0))
  expect lowest_at_root(job_of_inexact_length(), cause) fails :bad_cause

  words = girder.describe(:bad_cause)
  expect words.contains("position") and words.contains("axles count from 1")
}

test "a step, and a placing of any axle in either direction, can all name the same loading" {
  vehicle = OwnedVehicle {
    weights: [10.0, 20.0, 40.0, 80.0],
    spacings: [1.0, 2.0, 1.0],
    varying_gap: 2,
    longest_gap: 6.0,
  }

  job = job_with([10.0], [:pinned; 2], [vehicle], 1.0)
  middle = Station { span: 0, fraction: 0.5 }
  stepped = Cause { vehicle: 0, is_backward: false, step: 9, gap_length: 3.5 }
  expect job.replay(middle, :moment, :maximum, stepped).value.is_near(255.0, 5e-5)

  (is_backward, positions) = each((false, [9.0, 8.0, 4.5, 3.5]), (true, [1.0, 2.0, 5.5, 6.5]))
  for i, position in positions {
    placed = Cause { ..stepped, is_backward, step: placed_step, axle: i + 1, position }
    expect job.replay(middle, :moment, :maximum, placed).value.is_near(255.0, 5e-5)
  }
}
