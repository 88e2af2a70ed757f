// Finds the vehicle, direction and step at which an influence line gives the highest effect.
//
// The answer is that of trying every step, but most are never tried. A run of steps is passed over
// if a ceiling on its effects is no higher than the worst so far, and is otherwise cut in half.

import ./line { Line }
import ./traffic { Cause, Fleet }

data Worst { cause: Cause, effect: F64 }

// `area` is the line's positive area, which each vehicle's spread load covers.
data Search { line: read Line, fleet: read Fleet, area: F64 }

// Of causes that tie, this returns the earlier vehicle, and then the forward direction.
pub fn worst_cause(line: Line, fleet: Fleet) -> Cause {
  search = Search { line, fleet, area: line.positive_area() }
  start = Cause { vehicle: 0, is_backward: false, step: 0 }
  var worst = Worst { cause: start, effect: search.effect(start) }
  for vehicle, train in fleet.trains {
    search.explore(Cause { vehicle, is_backward: false, step: 0 }, train.last_step, edit worst)
    search.explore(Cause { vehicle, is_backward: true, step: 0 }, train.last_step, edit worst)
  }

  worst.cause
}

fn Search.effect(self, cause: Cause) -> F64 {
  @fleet.axle_effect(@line, cause) + @fleet.trains[cause.vehicle].spread_load * @area
}

fn Search.ceiling(self, first: Cause, last: Int) -> F64 {
  @fleet.axle_ceiling(@line, first, last) + @fleet.trains[first.vehicle].spread_load * @area
}

// Updates `worst` with the steps from `first` to `last`.
fn Search.explore(self, first: Cause, last: Int, edit worst: Worst) {
  if first.step == last {
    effect = @effect(first)
    if effect > worst.effect { worst = Worst { cause: first, effect } }
    return
  }

  middle = (first.step + last) / 2
  second = Cause { ..first, step: middle + 1 }
  early = @ceiling(first, middle)
  late = @ceiling(second, last)

  // The likelier half goes first, since what it finds may rule out the other.
  if late > early {
    if late > worst.effect { @explore(second, last, edit worst) }
    if early > worst.effect { @explore(first, middle, edit worst) }
  } else {
    if early > worst.effect { @explore(first, middle, edit worst) }
    if late > worst.effect { @explore(second, last, edit worst) }
  }
}
