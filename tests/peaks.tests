// A line's sharp peaks are at its station and at free tips, where a whole step may never land.

import /src/bridge { Span, Support }
import /src/influence { Station }
import /src/traffic { Cause }
import ./helpers/fixtures { design_truck, one_axle }
import ./helpers/jobs { Job, OwnedVehicle, job_with }
import ./helpers/traffic_model { front_of }

// Its spacings aren't a whole number of steps.
fn truck(spread_load: F64 = 0.0) -> OwnedVehicle {
  OwnedVehicle { ..design_truck(spread_load), spacings: [4.27, 4.27] }
}

const two_pins: [Support; 2] = [:pinned, :pinned]
const left_end = Station { span: 0, fraction: 0.0 }
const midspan = Station { span: 0, fraction: 0.5 }

test "the shear at a free tip is that of the heaviest axle" {
  right = job_with([20.0, 3.0], [:pinned, :pinned, :free], [truck()], 0.05)
  expect right.extreme(Station { span: 1, fraction: 1.0 }, :shear, :maximum).value == 145.0

  left = job_with([3.0, 20.0], [:free, :pinned, :pinned], [truck()], 0.05)
  expect left.extreme(left_end, :shear, :minimum).value == -145.0
}

test "an overhang's root is bent most by a heavy axle on the tip" {
  job = job_with([20.0, 1.2], [:pinned, :pinned, :free], [truck()], 0.5)
  found = job.extreme(Station { span: 1, fraction: 0.0 }, :moment, :minimum)
  expect found.value.is_near(-174.0, 1e-9)
}

test "a span's end shear has the rear axle right on the support" {
  job = job_with([12.0], two_pins, [truck(spread_load: 9.3)], 0.5)
  found = job.extreme(left_end, :shear, :maximum)
  expect found.value.is_near(304.2958, 5e-5) and found.from_spread.is_near(55.8, 1e-9)
  expect not found.cause.is_backward and front_of(job, found.cause).is_near(8.54, 1e-9)
}

test "an axle whose steps pass over midspan is still tried there" {
  job = job_with([10.0], two_pins, [one_axle()], 3.0)
  expect job.extreme(midspan, :moment, :maximum).value.is_near(250.0, 1e-9)
  expect job.extreme(midspan, :shear, :minimum).value.is_near(-50.0, 1e-9)
  expect job.extreme(midspan, :shear, :maximum).value.is_near(50.0, 1e-9)
}

test "a vehicle governs even if none of its whole steps would" {
  tandem = OwnedVehicle { weights: [10.0, 100.0], spacings: [1.0] }
  job = job_with([10.0], two_pins, [one_axle(), tandem], 5.0)
  found = job.extreme(midspan, :moment, :maximum)
  expect found.value.is_near(270.0, 1e-9) and found.cause.vehicle == 1
  expect front_of(job, found.cause) == 6.0
}

test "a tie goes to the earlier vehicle and then to forward, whether a step or a placing makes it" {
  // Only this vehicle's whole steps reach midspan.
  led = OwnedVehicle { weights: [0.0, 100.0], spacings: [1.0] }
  vehicles = each([one_axle(), led], [led, one_axle()])
  cause = job_with([10.0], two_pins, vehicles, 3.0).extreme(midspan, :moment, :maximum).cause
  expect cause.vehicle == 0 and not cause.is_backward

  // Only a backward step reaches this station.
  job = job_with([8.0], two_pins, [one_axle()], 3.0)
  expect not job.extreme(Station { span: 0, fraction: 0.25 }, :moment, :maximum).cause.is_backward
}

test "a rounded peak is still found by a whole step, as in README.md's example" {
  job = Job {
    spans: [Span { length: 30.0, stiffness: 8e6 }; 2],
    supports: [:pinned; 3],
    vehicles: [design_truck(spread_load: 9.3)],
    step_length: 0.05,
  }

  pier = Station { span: 0, fraction: 1.0 }
  found = job.extreme(pier, :moment, :minimum)
  expect found.value.is_near(-1947.6495, 5e-5)

  // The two directions are mirror images, but rounding makes backward worse by the last bit.
  expect found.cause == Cause { vehicle: 0, is_backward: true, step: 973 }
  forward = job.replay(pier, :moment, :minimum, Cause { ..found.cause, is_backward: false })
  expect found.value < forward.value < found.value + 1e-12
}
