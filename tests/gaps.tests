// Vehicles with a gap that varies, in cases that were worked out by hand.

import /src/influence { Station }
import ./helpers/fixtures { between_overhangs, design_truck, on_pins, pair, pair_by_an_overhang }
import ./helpers/jobs { OwnedVehicle, blank, job_with }
import ./helpers/traffic_model { front_of }

const infinity = F64.infinity()
const pier = Station { span: 0, fraction: 1.0 }
const midspan = Station { span: 0, fraction: 0.5 }

fn stretching_truck(longest_gap: F64 = 9.0) -> OwnedVehicle {
  OwnedVehicle { ..design_truck(spread_load: 9.3), varying_gap: 2, longest_gap }
}

test "a gap that doesn't exist or has a bad longest length is refused, and nothing is written" {
  bad = each(
    stretching_truck(each(4.2, F64.nan(), 1e31, -infinity)),
    OwnedVehicle {
      ..stretching_truck(),
      varying_gap: each(3, 0, -1, Int.min_value(), Int.max_value()),
    },
    OwnedVehicle { ..stretching_truck(), weights: [100.0], spacings: [], varying_gap: 1 },
  )
  job = job_with([12.0; 2], [:pinned; 3], [stretching_truck(), bad], 0.1)
  var moments = [blank], shears = [blank]
  expect job.envelope([pier], edit moments, edit shears) fails :bad_vehicle(1)
  expect moments == [blank] and shears == [blank]
}

test "a longest length may be the shortest, 1e30 or infinity" {
  job = on_pins([12.0; 2], stretching_truck(each(4.3, 1e30, infinity)), 0.1)
  expect job.extreme(pier, :moment, :minimum) succeeds
}

test "the limit on steps applies to the longest length that's tried" {
  middle = Station { span: 0, fraction: 0.5 }
  expect on_pins([6e8], pair(1.0, 1.0, 1.0, 4e8), 1.0).extreme(middle, :moment, :maximum) succeeds
  expect on_pins([6e8], pair(1.0, 1.0, 1.0, 4e8 + 0.5), 1.0)
    .extreme(middle, :moment, :maximum) fails :step_too_short(0)

  // The last length is a step longer than the bridge.
  endless = pair(1.0, 1.0, 1.0, infinity)
  expect on_pins([5e8 - 1.0], endless, 1.0).extreme(middle, :moment, :maximum) succeeds
  expect on_pins([5e8], endless, 1.0).extreme(middle, :moment, :maximum) fails :step_too_short(0)
}

fn lowest_over_pier(span: F64, vehicle: OwnedVehicle, step_length: F64) -> F64 {
  on_pins([span; 2], vehicle, step_length).extreme(pier, :moment, :minimum).value
}

test "a design truck bends a pier between short spans most at its longest" {
  job = on_pins([12.0; 2], stretching_truck(), 0.1)
  found = job.extreme(pier, :moment, :minimum)
  expect found.value.is_near(-525.7479, 5e-5) and found.from_spread.is_near(-167.4, 1e-9)
  expect found.cause.gap_length == 9.0 and front_of(job, found.cause).is_near(20.5, 1e-9)
  expect lowest_over_pier(12.0, stretching_truck(4.3), 0.1).is_near(-474.4712, 5e-5)
}

test "a design truck bends a simple span most at its shortest" {
  found = on_pins([20.0], stretching_truck(), 0.5).extreme(midspan, :moment, :maximum)
  expect found.value.is_near(1703.0, 1e-9) and found.cause.gap_length == 4.3
}

test "the longest length is tried even if it isn't a whole number of steps" {
  found = on_pins([10.0; 2], pair(100.0, 100.0, 6.0, 7.25), 0.5).extreme(pier, :moment, :minimum)
  expect found.value.is_near(-189.0586, 5e-5) and found.cause.gap_length == 7.25
  expect lowest_over_pier(10.0, pair(100.0, 100.0, 6.0, 7.0), 0.5).is_near(-187.6875, 1e-9)
}

test "a light axle keeps off the spans where it relieves, if its gap lets it" {
  middle = Station { span: 1, fraction: 0.5 }
  endless = on_pins([10.0; 3], pair(100.0, 10.0, 8.0, infinity), 0.5)
  expect endless.extreme(middle, :moment, :maximum).value.is_near(175.0, 1e-9)

  limited = on_pins([10.0; 3], pair(100.0, 10.0, 8.0, 12.0), 0.5)
  expect limited.extreme(middle, :moment, :maximum).value.is_near(172.27, 5e-3)
}

fn two_trucks(longest_gap: F64) -> OwnedVehicle {
  OwnedVehicle {
    weights: [31.5, 130.5, 130.5, 31.5, 130.5, 130.5],
    spacings: [4.3, 4.3, 15.0, 4.3, 4.3],
    spread_load: 8.37,
    varying_gap: 3,
    longest_gap,
  }
}

test "two trucks bend a pier most at a length between the shortest and the longest" {
  job = on_pins([30.0; 2], two_trucks(infinity), 0.25)
  found = job.extreme(pier, :moment, :minimum)
  expect found.value.is_near(-2562.2157, 5e-5)
  expect found.cause.gap_length == 17.25 and front_of(job, found.cause) == 48.75
  expect lowest_over_pier(30.0, two_trucks(15.0).fixed_at(15.0), 0.25).is_near(-2551.6389, 5e-5)
}

test "two axles each find their own span's peak, among a hundred million lengths" {
  // A load bends the pier most when it's 1/√3 of a span from the outer end.
  found =
    on_pins([30.0; 2], pair(100.0, 50.0, 1.0, infinity), 5e-7).extreme(pier, :moment, :minimum)
  expect found.value.is_near(-150.0 * 30.0 / (6.0 * 3.0.sqrt()), 1e-9)
  expect found.cause.gap_length.is_near(60.0 - 60.0 / 3.0.sqrt(), 1e-5)
}

test "a tie between lengths goes to the earlier vehicle, and then to forward" {
  // Every length of 5 or more ties, in each direction.
  (fixed, varying) = (pair(100.0, 0.0, 5.0, 5.0).fixed_at(5.0), pair(0.0, 100.0, 5.0, infinity))
  job = job_with([10.0], [:pinned; 2], each([fixed, varying], [varying, fixed]), 0.5)
  cause = job.extreme(midspan, :moment, :maximum).cause
  expect cause.vehicle == 0 and not cause.is_backward
}

test "a gap stretches to put an axle on each tip" {
  job = between_overhangs([1.2, 10.0, 1.2], pair(100.0, 100.0, 3.0, infinity), 0.5)
  found = job.extreme(Station { span: 1, fraction: 0.5 }, :moment, :minimum)
  expect found.value.is_near(-120.0, 1e-9) and found.cause.gap_length.is_near(12.4, 1e-9)
  expect front_of(job, found.cause).is_near(12.4, 1e-9)
}

test "a gap stretches to put an axle on a tip and another on the station, and stays so if replayed" {
  job = pair_by_an_overhang()
  found = job.extreme(Station { span: 0, fraction: 0.2 }, :shear, :minimum)
  expect found.value.is_near(-35.0, 1e-9) and not found.cause.is_backward
  expect found.cause.gap_length.is_near(10.3, 1e-9)
    and front_of(job, found.cause).is_near(12.3, 1e-9)
  expect job.replay(midspan, :moment, each(:minimum, :maximum), found.cause).value
    .is_near(-55.0, 1e-9)
}
