// Finds the vehicle, direction and step at which an influence line gives the highest effect.
//
// The answer is that of trying every step, but most are never tried. A run of steps is passed over
// if a ceiling on its effects is no higher than the worst so far, and is otherwise cut in half.

import ./line { Line }
import ./rounding { sums_keep_order }
import ./traffic { Cause, Fleet, Step, Train }

data Candidate { cause: Cause, effect: F64 }

// One vehicle's trip in one direction. `spread` is the effect of its spread load.
data Crossing { line: read Line, train: read Train, vehicle: Int, is_backward: Bool, spread: F64 }

// The effect of a vehicle's axles and its spread load together.
pub spec fn effect_of(line: Line, fleet: Fleet, cause: Cause) -> F64 {
  if not fleet.has(cause) { return 0.0 }
  train = fleet.trains[cause.vehicle]
  train.axle_effect(line, train.stance_of(cause)) + train.spread_load * line.positive_area()
}

// Of causes that tie, this returns the earlier vehicle, and then the forward direction.
pub fn worst_cause(line: Line, fleet: Fleet) -> Cause {
  claim fleet.has(result)
  claim every other: Cause {
    if fleet.has(other) {
      not effect_of(line, fleet, other) > effect_of(line, fleet, result)
    }
  }

  area = line.positive_area()
  var worst = crossing_of(line, area, fleet, 0, false).at(0)
  for vehicle, train in fleet.trains {
    invariant fleet.has(worst.cause)
      and identical(worst.effect, effect_of(line, fleet, worst.cause))
    invariant every other: Cause {
      if fleet.has(other) and other.vehicle < vehicle {
        not effect_of(line, fleet, other) > worst.effect
      }
    }

    crossing_of(line, area, fleet, vehicle, false).explore(0, train.last_step, edit worst)
    crossing_of(line, area, fleet, vehicle, true).explore(0, train.last_step, edit worst)
  }

  worst.cause
}

fn crossing_of(line: Line, area: F64, fleet: Fleet, vehicle: Size, is_backward: Bool) -> Crossing {
  train = fleet.trains[vehicle]
  Crossing { line, train, vehicle, is_backward, spread: train.spread_load * area }
}

fn Crossing.at(self, step: Step) -> Candidate {
  Candidate {
    cause: Cause { vehicle: @vehicle, is_backward: @is_backward, step },
    effect: @train.axle_effect(@line, @train.at_step(@is_backward, step)) + @spread,
  }
}

fn Crossing.ceiling(self, first: Step, last: Step) -> F64 {
  require first <= last
  claim every step in first..last + 1 { not @at(step).effect > result }

  axles = @train.axle_ceiling(@line, @is_backward, first, last)
  prove every step in first..last + 1 { not @at(step).effect > axles + @spread } by {
    sums_keep_order(
      @train.axle_effect(@line, @train.at_step(@is_backward, step)),
      @spread,
      axles,
      @spread,
    )
  }

  axles + @spread
}

// Updates `worst` with the steps from `first` to `last`. It recurses at most 31 deep.
fn Crossing.explore(self, first: Step, last: Step, edit worst: Candidate) {
  require first <= last
  claim every step in first..last + 1 { not @at(step).effect > worst.effect }
  claim identical(worst, old worst)
    or (worst.effect > (old worst).effect
      and first <= worst.cause.step <= last
      and identical(worst, @at(worst.cause.step)))
  decreases last - first

  if first == last {
    found = @at(first)
    if found.effect > worst.effect { worst = found }
    return
  }

  middle = (first + last) / 2
  early = @ceiling(first, middle)
  late = @ceiling(middle + 1, last)

  // The likelier half goes first, since what it finds may rule out the other.
  if late > early {
    if not worst.rules_out(late) { @explore(middle + 1, last, edit worst) }
    if not worst.rules_out(early) { @explore(first, middle, edit worst) }
  } else {
    if not worst.rules_out(early) { @explore(first, middle, edit worst) }
    if not worst.rules_out(late) { @explore(middle + 1, last, edit worst) }
  }
}

fn Candidate.rules_out(self, ceiling: F64) -> Bool { ceiling <= @effect }
