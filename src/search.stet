// Finds the vehicle, direction and step at which an influence line gives the highest effect.

import ./line { Line }
import ./traffic { Cause, Fleet }

// Of causes that tie, this returns the earlier vehicle, and then the forward direction.
pub fn worst_cause(line: Line, fleet: Fleet) -> Cause {
  area = line.positive_area()
  var worst = Cause { vehicle: 0, is_backward: false, step: 0 }
  var highest = fleet.axle_effect(line, worst) + fleet.trains[0].spread_load * area
  for vehicle, train in fleet.trains {
    for is_backward in [false, true] {
      for step in 0..=train.last_step {
        cause = Cause { vehicle, is_backward, step }
        effect = fleet.axle_effect(line, cause) + train.spread_load * area
        if effect > highest { (worst, highest) = (cause, effect) }
      }
    }
  }

  worst
}
