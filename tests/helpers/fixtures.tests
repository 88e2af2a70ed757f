// The vehicles and bridges that several files of tests use.

import ./jobs { Job, OwnedVehicle, job_with }

pub fn one_axle(weight: F64 = 100.0) -> OwnedVehicle {
  OwnedVehicle { weights: [weight], spacings: [] }
}

// AASHTO's design truck, in kN and meters.
pub fn design_truck(spread_load: F64 = 0.0) -> OwnedVehicle {
  OwnedVehicle { weights: [35.0, 145.0, 145.0], spacings: [4.3, 4.3], spread_load }
}

// Two axles with a gap that varies.
pub fn pair(front: F64, rear: F64, shortest: F64, longest_gap: F64) -> OwnedVehicle {
  OwnedVehicle { weights: [front, rear], spacings: [shortest], varying_gap: 1, longest_gap }
}

pub fn on_pins(lengths: [F64], vehicle: OwnedVehicle, step_length: F64) -> Job {
  job_with(lengths, List.filled(lengths.size + 1, :pinned), [vehicle], step_length)
}

// The first and last of the three spans are overhangs.
pub fn between_overhangs(lengths: [F64; 3], vehicle: OwnedVehicle, step_length: F64) -> Job {
  job_with(lengths, [:free, :pinned, :pinned, :free], [vehicle], step_length)
}

// A span of 10 with its tip at 12.3, and axles of 100 and 60 that are from 3 to 20 apart.
pub fn pair_by_an_overhang() -> Job {
  job_with([10.0, 2.3], [:pinned, :pinned, :free], [pair(100.0, 60.0, 3.0, 20.0)], 1.0)
}
