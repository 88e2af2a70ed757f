// Vehicles that are marked to leave out the axles that relieve, in cases with known answers.

import /src/influence { Effect, Sense, Station }
import /src/traffic { Cause, placed_step }
import ./helpers/fixtures { between_overhangs, design_truck, on_pins, one_axle, pair }
import ./helpers/jobs { Job, OwnedVehicle, job_with }
import ./helpers/traffic_model { front_of }

const middle = Station { span: 1, fraction: 0.5 }

test "six axles sag a beam near a pier far more without those that relieve" {
  vehicle = OwnedVehicle {
    weights: [60.0, 100.0, 100.0, 110.0, 110.0, 110.0],
    spacings: [4.5, 1.4, 7.0, 1.4, 1.4],
  }

  job = job_with([24.0, 32.0, 24.0], [:pinned; 4], [vehicle], 0.1)
  station = Station { span: 1, fraction: 0.1 }
  expect job.extreme(station, :moment, :maximum).value.is_near(158.5944, 5e-5)

  found = job.with_marks([true]).extreme(station, :moment, :maximum)
  expect found.value.is_near(367.6149, 5e-5)

  // The fifth axle is on the station.
  traveled = front_of(job, found.cause) - vehicle.offset_of(4)
  expect traveled.is_near(if found.cause.is_backward { 80.0 - 27.2 } else { 27.2 }, 1e-9)
}

test "marking a vehicle leaves its spread load's part as it is" {
  (is_marked, wanted) = each((true, 21.0958), (false, 7.3272))
  job = job_with([8.0, 10.0, 8.0], [:pinned; 4], [design_truck(spread_load: 9.3)], 0.1)
    .with_marks([is_marked])
  found = job.extreme(Station { span: 0, fraction: 0.8 }, :shear, :maximum)
  expect found.value.is_near(wanted, 5e-5) and found.from_spread.is_near(2.1517, 5e-5)
  expect found.from_axles + found.from_spread == found.value
}

// With the heavy axle at midspan, each light one is 2 out on an overhang.
fn job_with_relieving_ends() -> Job {
  vehicle = OwnedVehicle { weights: [20.0, 100.0, 20.0], spacings: [7.0, 7.0] }
  between_overhangs([3.0, 10.0, 3.0], vehicle, 0.5)
}

test "axles on the overhangs don't relieve midspan if their vehicle is marked" {
  job = job_with_relieving_ends()
  expect job.extreme(middle, :moment, :maximum).value.is_near(210.0, 1e-9)

  found = job.with_marks([true]).extreme(middle, :moment, :maximum)
  expect found.value.is_near(250.0, 1e-9) and front_of(job, found.cause) == 15.0
}

test "each vehicle in a job is marked or not by itself" {
  var job = job_with_relieving_ends()
  job.vehicles.push(one_axle(90.0))
  (marks, wanted, vehicle) = each(([true, false], 250.0, 0), ([false, true], 225.0, 1))
  found = job.with_marks(marks).extreme(middle, :moment, :maximum)
  expect found.value.is_near(wanted, 1e-9) and found.cause.vehicle == vehicle
}

test "a replay leaves out the axles that relieve the effect and the end that it's asked about" {
  (effect, sense, if_marked, if_not) = each(
    (Effect.moment, Sense.maximum, 250.0, 210.0),
    (Effect.moment, Sense.minimum, -40.0, 210.0),
    (Effect.shear, Sense.maximum, 54.0, 50.0),
    (Effect.shear, Sense.minimum, -54.0, -50.0),
  )
  (marked, unmarked) = (job_with_relieving_ends().with_marks([true]), job_with_relieving_ends())
  cause = marked.extreme(middle, :moment, :maximum).cause
  expect marked.replay(middle, effect, sense, cause).value.is_near(if_marked, 1e-9)
  expect unmarked.replay(middle, effect, sense, cause).value.is_near(if_not, 1e-9)
}

test "a replay leaves out the axles that relieve the station that it's asked about" {
  job = job_with_relieving_ends().with_marks([true])
  cause = job.extreme(middle, :moment, :maximum).cause

  // The three axles' own effects here are -32, 100 and -8.
  station = Station { span: 1, fraction: 0.2 }
  expect job.replay(station, :moment, :maximum, cause).value.is_near(100.0, 1e-9)
  expect job.replay(station, :moment, :minimum, cause).value.is_near(-40.0, 1e-9)
}

test "an axle on the station is put on the worse side before it's asked whether it relieves" {
  job = job_with([10.0], [:pinned; 2], [one_axle()], 1.0).with_marks([true])
  station = Station { span: 0, fraction: 0.25 }
  cause = Cause {
    vehicle: 0,
    is_backward: each(false, true),
    step: placed_step,
    axle: 1,
    position: 2.5,
  }

  expect job.replay(station, :shear, :maximum, cause).value.is_near(75.0, 1e-9)
  expect job.replay(station, :shear, :minimum, cause).value.is_near(-25.0, 1e-9)
}

test "a marked vehicle's gap may vary" {
  job = on_pins([10.0; 3], pair(100.0, 10.0, 8.0, 12.0), 0.5)
  expect job.with_marks([true]).extreme(middle, :moment, :maximum).value.is_near(175.0, 1e-9)
  expect job.extreme(middle, :moment, :maximum).value.is_near(172.27, 5e-3)
}

test "marking changes nothing where no axle relieves, so the tie goes to the earlier vehicle" {
  marks = each([true, false], [false, true])
  job = job_with([20.0], [:pinned; 2], List.filled(2, design_truck(spread_load: 9.3)), 0.5)
    .with_marks(marks)
  found = job.extreme(Station { span: 0, fraction: 0.5 }, :moment, :maximum)
  expect found.value.is_near(1703.0, 1e-9)
  expect found.cause.vehicle == 0 and not found.cause.is_backward
}
