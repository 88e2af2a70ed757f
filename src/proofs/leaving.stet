// Why a vehicle that has left the bridge has no effect, so that every range includes 0.

import ../extremes { Loading, is_worst_on }
import ../fleet { Fleet }
import ../influence { Sense }
import ../line { Line }
import ../refusals { is_good_vehicle }
import ../search
import ../steps { axle_position, counted, effect_of_axles, has_left, is_train_of, traveled_by }
import ../traffic { Cause, Vehicle }

proof fn axles_that_left_add_nothing(
  line: Line,
  vehicle: Vehicle,
  count: Int,
  cause: Cause,
  step_length: F64,
  bridge_length: F64,
) {
  require 1e-30 <= bridge_length <= 1e40, line.is_zero_outside(bridge_length)
  require cause.step >= 0, is_good_vehicle(vehicle)
  require has_left(vehicle, cause, step_length, bridge_length)
  claim effect_of_axles(line, vehicle, vehicle.offsets(), count, cause, step_length, bridge_length)
    == 0.0
  decreases count

  if not 0 < count <= vehicle.weights.size { return }
  axles_that_left_add_nothing(line, vehicle, count - 1, cause, step_length, bridge_length)
  distance =
    traveled_by(vehicle, count - 1, vehicle.offsets()[count - 1], cause, step_length, bridge_length)
  is_off_from_either_end(distance, bridge_length)

  earlier =
    effect_of_axles(line, vehicle, vehicle.offsets(), count - 1, cause, step_length, bridge_length)
  position = axle_position(vehicle, vehicle.offsets(), count - 1, cause, step_length, bridge_length)
  adds_nothing(vehicle, earlier, vehicle.weights[count - 1], line.at(position))
}

proof fn is_off_from_either_end(distance: F64, bridge_length: F64) {
  require 1e-30 <= bridge_length <= 1e40, distance > bridge_length + 1e-11 * bridge_length
  claim 0.0 + distance > bridge_length + 1e-12 * bridge_length
  claim bridge_length - distance < -(1e-12 * bridge_length)

  edge = bridge_length + 1e-11 * bridge_length
  prove bridge_length - distance <= bridge_length - edge
  prove bridge_length - edge < -(1e-12 * bridge_length)
}

pub proof fn the_last_step_reaches_zero(
  line: Line,
  peaks: [F64],
  sense: Sense,
  fleet: Fleet,
  found: Loading,
  vehicle: Vehicle,
) {
  require is_worst_on(line, peaks, sense, fleet, found), is_good_vehicle(vehicle)

  spec train = fleet.trains[found.cause.vehicle]

  require 1e-30 <= train.bridge_length <= 1e40, line.is_zero_outside(train.bridge_length)
  require is_train_of(train, vehicle, train.step_length, train.bridge_length)
  require train.is_left_by_last_step(vehicle)

  claim not sense.is_worse(0.0, found.value)

  last = Cause { ..found.cause, step: train.last_step, gap_length: train.gap.length_at(0) }
  train.gap.gives_back(0)
  prove search.is_tried(last, fleet, peaks)
  train.carries_its_vehicle(vehicle, line, last, train.axles.size)
  axles_that_left_add_nothing(
    line, vehicle, train.axles.size, last, train.step_length, train.bridge_length,
  )
  spread = train.spread_load * line.positive_area()
  prove not sense.is_worse(sense.orient(search.total_effect(line, fleet, last)), found.value)
  beats_spread_alone(
    sense,
    train.axle_effect(line, found.cause),
    train.axle_effect(line, last),
    spread,
  )
}

proof fn adds_nothing(vehicle: Vehicle, sum: F64, weight: F64, height: F64) {
  require sum == 0.0, 0.0 <= weight <= 1e30, height == 0.0
  claim sum + counted(vehicle, weight * height) == 0.0
}

proof fn beats_spread_alone(sense: Sense, axles: F64, zero: F64, spread: F64) {
  require zero == 0.0, not spread < 0.0
  require not sense.is_worse(sense.orient(zero + spread), sense.orient(axles + spread))
  claim not sense.is_worse(0.0, sense.orient(axles + spread))
}
