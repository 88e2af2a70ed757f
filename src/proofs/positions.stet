// Why rounding leaves an axle where a cause means it to be: placed, stretched to or just off a tip.

import ../steps { axle_position, is_by_the_bridge, is_train_of }
import ../traffic { Cause, Vehicle, placed_step }
import ../train { Train }

pub proof fn a_placed_axle_stays_put(train: Train, vehicle: Vehicle, cause: Cause) {
  require is_train_of(train, vehicle, train.step_length, train.bridge_length), train.has(cause)
  claim if cause.step == placed_step {
    axle_position(
      vehicle,
      vehicle.offsets(),
      cause.axle - 1,
      cause,
      train.step_length,
      train.bridge_length,
    ) == cause.position
  }
}

pub proof fn stretches_as_wanted(shortest: F64, ahead: F64, wanted: F64, size: F64) {
  require 1e-30 <= size <= 1e40, 0.0 <= shortest <= 2.0 * size
  require ahead.abs() <= 2.0 * size, wanted.abs() <= 1.1 * size

  spec extra = (shortest + (ahead - wanted)) - shortest

  claim ((ahead - extra) - wanted).abs() <= 4e-14 * size
  claim (ahead - extra).abs() <= 8.0 * size

  prove (ahead - wanted).abs() <= 4.0 * size
  prove (extra - (ahead - wanted)).abs() <= 1e-14 * size by { cases ahead - wanted >= 0.0 }
  prove extra.abs() <= 5.0 * size
  undoes(ahead, wanted, extra, size)
}

proof fn undoes(ahead: F64, wanted: F64, extra: F64, size: F64) {
  require 1e-30 <= size <= 1e40, ahead.abs() <= 2.0 * size, wanted.abs() <= 1.1 * size
  require extra.abs() <= 5.0 * size, (extra - (ahead - wanted)).abs() <= 1e-14 * size
  claim ((ahead - extra) - wanted).abs() <= 4e-14 * size by {
    cases ahead - wanted >= 0.0
    cases ahead - extra >= 0.0
    cases extra - (ahead - wanted) >= 0.0
    cases (ahead - extra) - wanted >= 0.0
  }
}

pub proof fn lands_near(is_backward: Bool, position: F64, target: F64, distance: F64, size: F64) {
  require 1e-30 <= size <= 1e40,
    is_by_the_bridge(position, size),
    is_by_the_bridge(target, size),
    distance.abs() <= 8.0 * size

  spec wanted = if is_backward { position - target } else { target - position }
  spec end = if is_backward { position - distance } else { position + distance }

  require (distance - wanted).abs() <= 4e-14 * size

  claim (end - target).abs() <= 1e-13 * size by {
    cases is_backward
    cases wanted >= 0.0
    cases end >= 0.0
    cases distance - wanted >= 0.0
    cases end - target >= 0.0
  }
}

pub proof fn is_beyond_the_margin(length: F64) {
  require 1e-30 <= length <= 1e40
  claim -(1e-11 * length) < -(1e-12 * length)
  claim length + 1e-11 * length > length + 1e-12 * length
}
