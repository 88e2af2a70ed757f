// Says what a step means, in terms of the caller's own vehicle. Only claims use this.

import ./line { Line }
import ./traffic { Cause, Traffic, Train, Vehicle }

// How far an axle is past the end where its vehicle entered.
pub spec fn traveled(step: Int, step_length: F64, offset: F64) -> F64 {
  F64(step) * step_length - offset
}

// Says that every axle is beyond the far end, and too far to count as being right on it.
pub spec fn has_left(vehicle: Vehicle, step: Int, step_length: F64, bridge_length: F64) -> Bool {
  vehicle.weights.size == vehicle.spacings.size + 1 and every offset in vehicle.offsets() {
    traveled(step, step_length, offset) > bridge_length + 1e-12 * bridge_length
  }
}

// Says that the cause names one of the vehicles, at a step from its entry until it has left.
pub spec fn is_under_way(traffic: Traffic, cause: Cause, bridge_length: F64) -> Bool {
  0 <= cause.vehicle < traffic.vehicles.size
    and cause.step >= 0
    and not has_left(
      traffic.vehicles[cause.vehicle],
      cause.step,
      traffic.step_length,
      bridge_length,
    )
}
