// Why a marked vehicle's axles never add up to relief.

import ../influence { Sense }
import ../line { Line }
import ../steps { effect_of_axles }
import ../traffic { Cause, Vehicle }

pub proof fn marked_axles_never_help(
  line: Line,
  sense: Sense,
  vehicle: Vehicle,
  cause: Cause,
  step_length: F64,
  bridge_length: F64,
) {
  require vehicle.weights.size == vehicle.spacings.size + 1

  spec offsets = vehicle.offsets()
  spec count = vehicle.weights.size
  spec effect = effect_of_axles(line, vehicle, offsets, count, cause, step_length, bridge_length)

  claim if vehicle.omits_relieving_axles { not sense.is_worse(0.0, sense.orient(effect)) }

  marked_axles_never_relieve(line, vehicle, offsets, count, cause, step_length, bridge_length)
}

proof fn marked_axles_never_relieve(
  line: Line,
  vehicle: Vehicle,
  offsets: [F64],
  count: Int,
  cause: Cause,
  step_length: F64,
  bridge_length: F64,
) {
  claim if vehicle.omits_relieving_axles {
    not effect_of_axles(line, vehicle, offsets, count, cause, step_length, bridge_length) < 0.0
  }

  decreases count

  if count <= 0 { return }
  marked_axles_never_relieve(line, vehicle, offsets, count - 1, cause, step_length, bridge_length)
}
