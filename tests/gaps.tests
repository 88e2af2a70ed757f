// Vehicles with a gap that varies, in cases that were worked out by hand.

import /girder
import /src/influence { Station }
import /src/traffic { Traffic }
import ./samples { Job, OwnedVehicle, blank, job_with }

const infinity = F64.infinity()
const pier = Station { span: 0, fraction: 1.0 }

fn design_truck(longest_gap: F64 = 9.0) -> OwnedVehicle {
  OwnedVehicle {
    weights: [35.0, 145.0, 145.0],
    spacings: [4.3, 4.3],
    spread_load: 9.3,
    varying_gap: 2,
    longest_gap,
  }
}

fn pair(front: F64, rear: F64, shortest: F64, longest_gap: F64) -> OwnedVehicle {
  OwnedVehicle {
    weights: [front, rear],
    spacings: [shortest],
    spread_load: 0.0,
    varying_gap: 1,
    longest_gap,
  }
}

fn on_pins(lengths: [F64], vehicle: OwnedVehicle, step_length: F64) -> Job {
  job_with(lengths, List.filled(lengths.size + 1, :pinned), [vehicle], step_length)
}

test "a gap that doesn't exist or has a bad longest length is refused, and nothing is written" {
  bad = each(
    design_truck(each(4.2, F64.nan(), 1e31, -infinity)),
    OwnedVehicle {
      ..design_truck(),
      varying_gap: each(3, 0, -1, Int.min_value(), Int.max_value()),
    },
    OwnedVehicle { ..design_truck(), weights: [100.0], spacings: [], varying_gap: 1 },
  )
  job = job_with([12.0; 2], [:pinned; 3], [design_truck(), bad], 0.1)
  traffic = Traffic { vehicles: job.vehicle_list(), step_length: job.step_length }

  var moments = [blank], shears = [blank]
  expect girder.envelope(
    job.bridge(),
    traffic,
    [pier],
    edit moments,
    edit shears,
  ) fails :bad_vehicle(1)
  expect moments == [blank] and shears == [blank]
}

test "a longest length may be the shortest, 1e30 or infinity" {
  job = on_pins([12.0; 2], design_truck(each(4.3, 1e30, infinity)), 0.1)
  expect job.extreme(pier, :moment, :minimum) succeeds
}

test "the limit on steps applies to the longest length that's tried" {
  middle = Station { span: 0, fraction: 0.5 }
  expect on_pins([6e8], pair(1.0, 1.0, 1.0, 4e8), 1.0).extreme(middle, :moment, :maximum) succeeds
  expect on_pins([6e8], pair(1.0, 1.0, 1.0, 4e8 + 0.5), 1.0)
    .extreme(middle, :moment, :maximum) fails :step_too_short(0)

  // The last length is a step longer than the bridge.
  endless = pair(1.0, 1.0, 1.0, infinity)
  expect on_pins([5e8 - 1.0], endless, 1.0).extreme(middle, :moment, :maximum) succeeds
  expect on_pins([5e8], endless, 1.0).extreme(middle, :moment, :maximum) fails :step_too_short(0)
}
